# Notes

## Rules that must always hold
The relay looks at the sky once a second. In these rules, a satellite is "hidden" for the whole of a second if it's hidden at the start of that second, and otherwise for none of it. So an outage that falls between two looks isn't one.

1. No packet crosses while every satellite is hidden. A packet crosses from its sending to its arrival time.
2. A suggested heading always clears the ship's own obstructions at that place and time.
3. The same route and timed traffic always produce exactly the same deliveries, for the same `--jitter-ms`. However many sockets send, each live datagram has the fate that it would have in one call that sent the same sizes at the same times.
4. Every outage is listed, and nothing is listed that isn't one. A ship that sails along a cell's edge has the outages that it would have just inside the cell that owns that edge.
5. A packet that crosses reaches the other caller once, unchanged and in order, and nobody else. A live reply reaches the ship socket that it was meant for, and no other, and with up to 500 ship addresses none is forgotten.
6. Every window that a call fits in is listed, and nothing else. A date is `none` only if no start fits, and no time fits more dates than the usual one.
7. A promised call gets through, with any jitter. Where a call fits, on an idle link, every packet arrives, both ways, if each is sent no sooner than the one before would finish at the call's `kbps` (headers included) and the last would finish within its `length`. There are two exceptions, which README.md gives: any scripted call can be `jammed`, and live, a full socket can drop what jitter bunches in the last second of sight.
8. Jitter only delays a packet, and by no more than `--jitter-ms`. It never reorders or loses one, and takes no time on the transmitter.

## Other rules
- A blocked packet is lost, not held.
- Sight is decided with angles rounded to 0.01°.
- A terrain cell is a block with a flat top. If the grid is so coarse that the ship's own cell is higher than its antenna, that's an outage caused by terrain. If it's lower, but above sea level, it can be grazed like any other.
- Within 0.000000001° of a cell's edge, which is 0.1 mm at most, counts as exactly on it. A sight line that sets out due east or west is a great circle, so it bends off its parallel toward the equator at once.
- A ship that's exactly on the terrain grid's edge is on the grid. One that's on it gets no warning, even if its sight lines leave the grid.
- The Earth is a sphere. Refraction, weather, and the ship's roll and pitch are left out.
- An obstruction's edges are part of it. A satellite at exactly `min_elevation` can be used.
- If the land hides some satellites and the ship hides the rest, the cause is the part of the ship that hides the highest of the rest. If several parts hide it, the first in ship.json is named.
- Only whole degrees are suggested, so a gap between obstructions that's narrower than that may be missed.
- A suggested heading is for a ship that stays on its planned track. It may only just clear the obstruction, which leaves the link slowed.
- Of satellites that are equally fast, the one with the least delay is used. Changing satellites takes no time, and loses nothing.
- Each direction has the satellite's whole rate. A packet counts as 28 bytes more than its payload, for its IP and UDP headers.
- A packet gets the rate and the delay of the second in which it starts to be transmitted, and keeps them even if a faster satellite appears. One that would have to wait over 2 s to start is lost to congestion.
- A packet's extra delay is drawn from its direction and the microsecond at which it starts to be transmitted. So it's the same in every call and every run, and there's no seed to set.
- To spread out a bunch, the link supposes that a receiver reads 1 KB a millisecond, and is never more than 100 KB behind. A packet counts as 1 KB more than its whole thousands of bytes. Scripted calls are spread just as live ones are.
- A packet that's lost on the way still takes its time on the transmitter.
- `SEND` waits while the partner has 16 MB unread or in flight. If both callers wait like that, both are refused with `jammed`, even in a promised call. Live datagrams have no such limit.
- `SEND` is refused with `server_full` if the relay is nearly out of memory. That depends on the other calls, so it can end a call early, but it changes no answer before that.
- A caller that leaves without `BYE` is lost. Its partner still gets what it had sent, and is refused with `partner_lost` at the first answer that would have depended on more.
- A caller that sends commands after `JOIN` and then closes its connection looks like one that's waiting for its answers. It keeps its side for the ten minutes, and a partner that joins by then gets its packets.
- A side of a call can be taken only once. The call's name is free again when both callers have left.
- A caller is disconnected after ten minutes of silence between commands, of leaving its answers unread once the network's buffers are full, or of waiting for a partner to join. The relay takes 64 connections.
- For `DAILY`, the voyage ends at `voyage_ms`, which leaves out any last fraction of a second. A start that's before the departure never fits, even on a date that counts.
- If `first` and `last` are the same, each date has that one start. A zone of `-00:00` is UTC.
- A zone can put a date just outside the years 0 to 9999. Its year is then written as `-0001` or `10000`.
- A reply to a forgotten ship address takes no time on the link, and no line is printed for it. That includes one that was still waiting to be read when the address was forgotten. If that address sends again, the shore sees a new sender.
- The warning about over 500 ship addresses goes by when datagrams were really handed to the shore, which on a busy machine may be later than their printed times.
- A forgotten ship address's port rests until 20,000 more addresses have been forgotten, and rule 5 doesn't cover a reply that's later than that. A machine with fewer than Linux's usual 28,000 ports reuses them sooner, taking the one that has rested longest of 64 that it draws.
- Replies to different ship addresses that are waiting to be read at the same moment may take the link in either order. The printed lines give the order.
- A name in `--live-shore` is looked up again for each new ship address, and live datagrams wait for that. Give a numeric address if lookups are slow, or if the name stands for several servers.
- The live voyage runs once, and after its end every datagram is lost.
- A live burst that overflows the system's socket buffer is lost before the relay sees it, and no line is printed for it. From the shore, that can be as little as 200 KB sent at once. A datagram of over 65,507 bytes, which IPv6 allows, is lost in the same way.
- Live datagrams never wait for the relay's output to be read. Once 16 MB of lines are waiting, further ones are replaced by `skipped lines=N`.
- A live datagram is never handed over before its arrival time, but a busy machine may be late with it. One that crossed in time is still handed over, even if an outage has begun by then.
