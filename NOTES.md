# Notes

## Open questions
- SPEC.md doesn't say whether a blocked packet is lost or held. It's lost, as on a real link, so that the software under test has to cope.
- SPEC.md doesn't say how sight lines slow the link. A satellite gives the rate in its table, and a quarter of that while its sight line passes within 2° of a cliff or a part of the ship. Those two numbers are guesses, and no antenna was measured.

## Rules that must always hold
1. No packet crosses while every satellite is hidden.
2. A suggested heading always clears the ship's own obstructions at that place and time.
3. The same route and timed traffic always produce exactly the same deliveries.
4. Every outage is listed, and nothing is listed that isn't one.
5. A packet that crosses reaches the other caller once, unchanged and in order, and nobody else.
