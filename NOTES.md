# Notes

## Open questions
- SPEC.md doesn't say whether a blocked packet is lost or held. It's lost, as on a real link, so that the software under test has to cope.
- SPEC.md doesn't say how sight lines slow the link. A satellite gives the rate in its table, and a quarter of that while its sight line passes within 2° of a part of the ship, or within 2° above the land. Those two numbers are guesses, and no antenna was measured. A line that passes just beside a cliff has the full rate until it's hidden. Should that be slowed too? It would take more sight lines for each satellite, and so a slower start.
- Is one look a second enough for rules 1, 2 and 4? In the example, the last satellite is already hidden at 926.9 s, but packets cross until 927 s. An outage that falls between two looks isn't listed at all. Asking for sight at both ends of each second would close the first gap, and make each outage up to a second longer.
- Should a route that never touches the terrain grid be refused? It's taken as open sea, with no warning. With its latitude and longitude swapped, the example has 497 s of outages instead of 1,527 s. Cells with no data are sea too, even if they're a gap in the survey of a cliff.
- Should the live relay serve several sockets on the ship? If two send, both replies go to the one that sent last, and any stranger's datagram draws the replies to itself. That breaks rule 5 unless the ship has just one socket. A socket toward the shore for each would mend it, but the shore would then see a restarted program as a new caller.
- Should a live datagram be dropped if a busy machine is so late with it that an outage has begun? It's handed over, which keeps rule 5 at the cost of rule 1.
- Should a packet speed up when a faster satellite appears? It keeps the rate that it began with, so 1,400 bytes begun in the last millisecond at 2 kbps hold a 704 kbps link for almost 6 s.

## Rules that must always hold
1. No packet crosses while every satellite is hidden.
2. A suggested heading always clears the ship's own obstructions at that place and time.
3. The same route and timed traffic always produce exactly the same deliveries.
4. Every outage is listed, and nothing is listed that isn't one.
5. A packet that crosses reaches the other caller once, unchanged and in order, and nobody else.

## Other rules
- Sight is decided at the start of each second, with angles rounded to 0.01°. Something that hides a satellite only between two of those instants isn't noticed.
- A terrain cell is a block with a flat top. If the grid is so coarse that the ship's own cell is higher than its antenna, that's an outage caused by terrain.
- The Earth is a sphere. Refraction, weather, and the ship's roll and pitch are left out.
- An obstruction's edges are part of it. A satellite at exactly `min_elevation` can be used.
- If the land hides some satellites and the ship hides the rest, the cause is the part of the ship that hides the highest of the rest. If several parts hide it, the first in ship.json is named.
- Only whole degrees are suggested, so a gap between obstructions that's narrower than that may be missed.
- A suggested heading is for a ship that stays on its planned track. It may only just clear the obstruction, which leaves the link slowed.
- Of satellites that are equally fast, the one with the least delay is used. Changing satellites takes no time, and loses nothing.
- Each direction has the satellite's whole rate. A packet counts as 28 bytes more than its payload, for its IP and UDP headers.
- A packet gets the rate and the delay of the second in which it starts to be transmitted. One that would have to wait over 2 s for that is lost to congestion.
- A packet that's lost on the way still takes its time on the transmitter.
- `SEND` waits while the partner has 16 MB unread or in flight. If both callers wait like that, both are refused with `jammed`.
- `SEND` is refused with `server_full` if the relay is nearly out of memory. That depends on the other calls, so it can end a call early, but it changes no answer before that.
- A caller that leaves without `BYE` is lost. Its partner still gets what it had sent, and is refused with `partner_lost` at the first answer that would have depended on more.
- A caller that sends commands after `JOIN` and then closes its connection looks like one that's waiting for its answers. It keeps its side for the ten minutes, and a partner that joins by then gets its packets.
- A side of a call can be taken only once. The call's name is free again when both callers have left.
- A caller is disconnected after ten minutes of silence between commands, of leaving its answers unread once the network's buffers are full, or of waiting for a partner to join. The relay takes 64 connections.
- Live replies go to the address that the ship last sent from. The live voyage runs once, and after its end every datagram is lost.
- A live burst that overflows the system's socket buffer is lost before the relay sees it, and no line is printed for it. From the shore, that can be as little as 200 KB sent at once. A datagram of over 65,507 bytes, which IPv6 allows, is lost in the same way.
- Live datagrams never wait for the relay's output to be read. Once 16 MB of lines are waiting, further ones are replaced by `skipped lines=N`.
- A live datagram is never handed over before its arrival time, but a busy machine may hand it over late.
