# Notes

## Open questions
- SPEC.md doesn't say whether a blocked packet is lost or held. It's lost, as on a real link, so that the software under test has to cope.
- SPEC.md doesn't say how sight lines slow the link. A satellite gives the rate in its table, and a quarter of that while its sight line passes within 2° of a cliff or a part of the ship. Those two numbers are guesses, and no antenna was measured.

## Rules that must always hold
1. No packet crosses while every satellite is hidden.
2. A suggested heading always clears the ship's own obstructions at that place and time.
3. The same route and timed traffic always produce exactly the same deliveries.
4. Every outage is listed, and nothing is listed that isn't one.
5. A packet that crosses reaches the other caller once, unchanged and in order, and nobody else.

## Other rules
- Sight is decided at the start of each second, with angles rounded to 0.01°. Something that hides a satellite only between two of those instants isn't noticed.
- A terrain cell is a block with a flat top. If the grid is so coarse that the ship's own cell is higher than its antenna, that's an outage caused by terrain.
- The Earth is a sphere. Refraction, weather, and the ship's roll and pitch are left out.
- An obstruction's edges are part of it. A satellite at exactly `min_elevation` can be used.
- If the land hides some satellites and the ship hides the rest, the cause is the part of the ship that hides the highest of the rest. If several parts hide it, the first in ship.json is named.
- A suggested heading is for a ship that stays on its planned track. It may only just clear the obstruction, which leaves the link slowed.
- Of satellites that are equally fast, the one with the least delay is used. Changing satellites takes no time, and loses nothing.
- Each direction has the satellite's whole rate. A packet counts as 28 bytes more than its payload, for its IP and UDP headers.
- A packet gets the rate and the delay of the second in which it starts to be transmitted. One that would have to wait over 2 s for that is lost to congestion.
- A packet that's lost on the way still takes its time on the transmitter.
- `SEND` waits while the partner has 16 MB unread or in flight. If both callers wait like that, both are refused with `jammed`.
- `SEND` is refused with `server_full` if the relay is nearly out of memory. That depends on the other calls, so it can end a call early, but it changes no answer before that.
- A caller that leaves without `BYE` is lost. Its partner still gets what it had sent, and is refused with `partner_lost` at the first answer that would have depended on more.
- A side of a call can be taken only once. The call's name is free again when both callers have left.
- A caller is disconnected after ten minutes of silence between commands, of leaving its answers unread once the network's buffers are full, or of waiting for a partner to join. The relay takes 64 connections.
- Live replies go to the address that the ship last sent from. The live voyage runs once, and after its end every datagram is lost.
- Live datagrams never wait for the relay's output to be read. Once 16 MB of lines are waiting, further ones are replaced by `skipped lines=N`.
- A live datagram is never handed over before its arrival time, but a busy machine may hand it over late.
