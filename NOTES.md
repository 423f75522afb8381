# Notes

## Rules that must always hold
The relay looks at the sky once a second. In these rules, a satellite is "hidden" for the whole of a second if it's hidden at the start of that second, and otherwise for none of it. So an outage that falls between two looks isn't one.

1. No packet crosses while every satellite is hidden. A packet crosses from its sending to its arrival time.
2. A suggested heading always clears the ship's own obstructions at that place and time.
3. The same route and timed traffic always produce exactly the same deliveries, for the same `--jitter-ms`. However many sockets send, each live datagram has the fate that it would have in one call that sent the same sizes at the same times.
4. Every outage is listed, and nothing is listed that isn't one. A ship that sails along a cell's edge has the outages that it would have just inside the cell that owns that edge.
5. A packet that crosses reaches the other caller once, unchanged and in order, and nobody else. A live reply reaches the ship socket that it was meant for, and no other, and with up to 500 ship addresses none is forgotten.
6. Every window that a call fits in is listed, and nothing else. A date is `none` only if no start fits, and no time fits more dates than the usual one.
7. A promised call gets through, with any jitter. Where a call fits, on an idle link, every packet arrives, both ways, if each is sent no sooner than the one before would finish at the call's `kbps` (headers included) and the last would finish within its `length`. There are two exceptions, which README.md gives: any scripted call can be `jammed`, and live, a full socket can drop what jitter bunches in the last second of sight.
8. Jitter only delays a packet, and by no more than `--jitter-ms`. It never reorders or loses one, and takes no time on the transmitter.

## Other rules
### The voyage and its sight lines
- The voyage ends at `voyage_ms`, which leaves out any last fraction of a second.
- The Earth is a sphere. Refraction, weather, and the ship's roll and pitch are left out. Sight is decided with angles rounded to 0.01°.
- A terrain cell is a block with a flat top. If the grid is so coarse that the ship's own cell is higher than its antenna, that's an outage caused by terrain.
- Any cell above sea level is grazed, even the ship's own or one that's lower than the antenna, if the line passes over it and is less than 2° above its top somewhere, as seen from the antenna. Passing beside a cliff doesn't count, and nor does open sea, or land that's out of sight behind the sea's horizon.
- A ship or a sight line on the edge between two cells is in the eastern one, or the northern one. On the grid's outer edge, it's in the cell that's there. Within 0.000000001°, which is 0.1 mm at most, counts as on the edge. A sight line that sets out due east or west is a great circle, so it bends off its parallel toward the equator at once.
- If the ship is outside the grid at the start of any second, the relay writes one warning to standard error before it listens, with the number of such seconds and the time of the first, and runs as usual. The grid's edge and a cell with no data are on the grid, and a sight line that leaves it gives no warning.
- An obstruction's edges are part of it. A satellite at exactly `min_elevation` can be used.
- If the land hides some satellites and the ship hides the rest, the cause is the part of the ship that hides the highest of the rest. If several parts hide it, the first in ship.json is named.
- A suggested heading is for a ship that stays on its planned track. It may only just clear the obstruction, which leaves the link slowed. A gap that's narrower than a degree may be missed.

### The link
- A blocked packet is lost, not held. One that's lost on the way still takes its time on the transmitter.
- Of satellites that are equally fast, the one with the least delay is used. Changing satellites takes no time, and loses nothing.
- Each direction has the satellite's whole rate. A packet gets the rate and the delay of the second in which it starts to be transmitted, and keeps them even if a faster satellite appears.
- Each extra delay of jitter is as likely as any other. It's drawn from the packet's direction and the microsecond at which it starts to be transmitted, so there's no seed to set, and for other delays you start a millisecond later. One that would carry a packet into an outage, or past the voyage's end, is cut short to the last millisecond before that.
- Jitter spreads out heavy traffic, scripted or live, so that wobbles less than voice does. Once about 32 KB has bunched up, packets arrive at least three quarters as far apart as without jitter, or a millisecond apart for each KB if that's less. The link supposes that a receiver is never more than 100 KB behind, and counts a packet as 1 KB more than its whole thousands of bytes.

### Callers
- A command may end in a carriage return and a line feed, and neither is part of its payload.
- `SEND` is refused with `server_full` if the relay is nearly out of memory. That depends on the other calls, so it can end a call early, but it changes no answer before that.
- A caller that leaves without `BYE` is lost. Its partner still gets what it had sent, and is refused with `partner_lost` at the first answer that would have depended on more.
- A caller that sends commands after `JOIN` and then closes its connection looks like one that's waiting for its answers. It keeps its side for the ten minutes, and a partner that joins by then gets its packets.
- The ten minutes for unread answers count from when the network's buffers are full.
- A side of a call can be taken only once. The call's name is free again when both callers have left.

### Planning
- `WINDOWS` and `DAILY` work before or during a call, and move no clock.
- A daily call may start at `first` or at `last`, and may end after `last`. If they're the same, each date has that one start. If `last` is before `first`, the hours run past midnight, and belong to the date on which they begin.
- A start is rounded down to whole milliseconds since the departure. A date is listed if any of its starts is at or after the departure and before the voyage's end, but a start that's before the departure never fits.
- Ties for the usual time go to the one whose least spare time on its dates is greatest, and then to the earliest, counting from `first`. If nothing fits on any date, it's `time=none`. A `moved` date gets the earliest of equal starts.
- A zone of `-00:00` is UTC. A zone can put a date just outside the years 0 to 9999, and its year is then written as `-0001` or `10000`.

### Live datagrams
- The live voyage runs once, and after its end every datagram is lost.
- The ship addresses that are remembered are those whose datagrams reached the shore most recently, however long they've been silent. A new one is never turned away, and a program that's restarted on a new port is a new one.
- A reply that already has an arrival time still reaches a forgotten address. Any other takes no time on the link, and no line is printed for it, even if it was waiting to be read when the address was forgotten. If that address sends again, the shore sees a new sender.
- The warning about over 500 ship addresses goes to standard error. Its second counts from when the address's latest datagram was really handed to the shore, which on a busy machine may be later than its printed time.
- A forgotten ship address's port rests until 20,000 more addresses have been forgotten. Rule 5 doesn't cover a reply that's later than that, which could reach the port's new owner. A machine with fewer than Linux's usual 28,000 ports reuses them sooner, taking the one that has rested longest of 64 that it draws.
- Replies to different ship addresses that are waiting to be read at the same moment may take the link in either order. The printed lines give the order.
- A name in `--live-shore` is looked up again for each new ship address, and live datagrams wait for that. Give a numeric address if lookups are slow, or if the name stands for several servers.
- No line is printed for a datagram that overflows the relay's own socket, or for one of over 65,507 bytes, which IPv6 allows. From the shore, as little as 200 KB sent at once can overflow it.
- Live datagrams never wait for the relay's output to be read. Once 16 MB of lines are waiting, further ones are replaced by `skipped lines=N`. Those that are waiting when the relay is stopped are printed if their reader comes within a second.
- A busy machine may be late with a datagram. One that crossed in time is still handed over, even if an outage has begun by then.
