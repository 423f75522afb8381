# fjordlink
A relay that gives two callers the connection that a ship would have along its planned route, as cliffs and its own funnel hide the satellites. It blocks or slows their packets as the sight lines change, can make them jitter, and lists every outage with its cause and the headings that would clear it. It also finds the times at which a daily call can be promised.

## Try it
Build it, and start it on the example, which is an hour in an invented fjord:

    stet build
    tmp/main --voyage example/fjord --listen 127.0.0.1:7400

In another terminal, in bash:

    talk() { (exec 3<>/dev/tcp/127.0.0.1/7400; printf '%s\n' "$@" BYE >&3; cat <&3); }
    talk OUTAGES

Among the lines is this one. For eight minutes the funnel is in the way, and steering 090° would clear it:

    OUTAGE 3 from=1200000 until=1687000 utc=2027-06-14T08:20:00.000Z at=78.05753,15.27486 cause=ship:funnel steer=90 any_of=0-24,90-220,254-359

Now make a call, with one packet before that outage and one during it:

    talk 'JOIN demo ship' 'SEND 300000 hello' 'SEND 1300000 still there?' &
    talk 'JOIN demo shore' 'WAIT 3600000'

The ship is told `SENT arrives=300041` and `LOST outage`. The shore gets `PACKET sent=300000 arrives=300041 hello`.

## Finding a time for a daily call
Describe the call by its length in milliseconds, the kbps that it needs and the one-way delay that it can bear. Count 28 bytes of headers on each packet. This asks where five minutes at 256 kbps and 150 ms would fit:

    talk 'WINDOWS 300000 256 150'

    WINDOW 1 from=188000 until=900000 utc=2027-06-14T08:03:08.000Z kbps=704 delay_ms=40 then=slow
    WINDOW 2 from=1703000 until=2100000 utc=2027-06-14T08:28:23.000Z kbps=704 delay_ms=40 then=outage
    WINDOW 3 from=2987000 until=3600000 utc=2027-06-14T08:49:47.000Z kbps=704 delay_ms=40 then=voyage_over
    END windows=3

This asks for a time of day to start it, from 10:00 to 11:00 on a clock that's two hours ahead of UTC. A longer voyage has a line for each date:

    talk 'DAILY 300000 256 150 10:00 11:00 +02:00'

    DAY 2027-06-14 usual time=10:07 from=420000 spare_ms=179849
    END time=10:07 usual=1 moved=0 none=0

So promise 10:07, which could be almost three minutes early or late. To try your software at that time, restart the relay with that date's `from` as `--live-from`, and connect it as the next section says:

    tmp/main --voyage example/fjord --listen 127.0.0.1:7400 \
      --live-listen 127.0.0.1:7401 --live-shore 127.0.0.1:9000 --live-from 420000

Or play the whole call in a moment, with 612 bytes each way every 20 ms. Each side counts 15,000 packets:

    call() {
      awk -v side="$1" 'BEGIN {
        print "JOIN daily " side
        for (at = 420000; at < 720000; at += 20) printf "WAIT %d\nSEND %d %0612d\n", at, at, 0
        print "WAIT 720150\nBYE"
      }' | (exec 3<>/dev/tcp/127.0.0.1/7400; cat >&3; grep -c ^PACKET <&3)
    }
    call ship & call shore

Where a call fits, on an idle link, every packet arrives, both ways, if each is sent no sooner than the one before would finish at `kbps`, and the last would finish within `length`. Software that sends in bursts may need a higher `kbps` than its average.

Any scripted call can be `jammed`, even a promised one. It holds at most 16 MB each way, unread or in flight, and that happens if both ways are full. So `WAIT` as you go, as above. If that much is in flight at once, as at 224,000 kbps over a 600 ms link, try the call live instead.

## Trying your own software
Software that speaks UDP, from any number of sockets on the ship to one port on shore, needs no changes. Point the ship's program at `--live-listen`, and give the shore's server as `--live-shore`:

    tmp/main --voyage example/fjord --listen 127.0.0.1:7400 \
      --live-listen 127.0.0.1:7401 --live-shore 127.0.0.1:9000 --live-from 1190000

The ship's first datagram is sent at `--live-from`, here ten seconds before that outage, and from then the voyage runs in real time. The relay prints the time, size and fate of each datagram. Real software never repeats its timing exactly, but a call that sends the same sizes at those times gets the same fates.

The shore sees each ship address (host and port) as a sender of its own, and what it sends back to that sender goes to that address alone. So a program that's restarted on a new port is a new caller. They all share the ship's one link, with one queue in each direction and one clock.

The relay remembers the 500 ship addresses whose datagrams reached the shore most recently, however long they've been silent. A new address is never turned away, and takes the place of the oldest. A datagram that was already given an arrival time still arrives, but later replies to a forgotten address are dropped. The first time that an address is forgotten less than a second after its latest datagram reached the shore, the relay writes this to standard error, and carries on:

    warning: over 500 ship addresses within a second; replies may be dropped

Each sender is a port on the relay's machine, and those run out. With Linux's usual 28,000, a forgotten address's port isn't used again until 20,000 more addresses have been forgotten. A reply that's later than that could reach the port's new owner.

The relay has no accounts. Anyone who can reach it can join a call or send datagrams, so listen only where you trust the callers.

## Trying it with jitter
The link is steady unless you set `--jitter-ms N`, a whole number from 0 to 1,000. Each packet then gets an extra delay of 0 to `N` ms, scripted or live. To see whether your jitter buffer is large enough, run your software through this:

    tmp/main --voyage example/fjord --listen 127.0.0.1:7400 --jitter-ms 30 \
      --live-listen 127.0.0.1:7401 --live-shore 127.0.0.1:9000 --live-from 420000

`talk 'LOOK 420000'` now ends with `LINK up kbps=704 delay_ms=40 jitter_ms=30`, and every arrival time includes the extra delay. The five-minute call's packets, which all took 48 ms, take from 48 to 78. So a buffer has to hold 30 ms to play them all. Raise `N` until your software stutters.

Each extra delay is as likely as any other, and the two directions vary separately. It takes no time on the transmitter, so it lowers no rate and causes no congestion.

- **A stutter can be repeated.** The same sizes at the same times get the same delays, in every call and every run. For other delays, start a millisecond later.
- **Packets stay in order.** One waits for the packet ahead, so those that are sent less than `N` ms apart lean toward the longer delays, and may arrive together. None is more than `N` ms later than it would be without jitter.
- **Heavy traffic is spread out.** Once about 32 KB has bunched up, packets arrive at least three quarters as far apart as without jitter, or a millisecond apart for each KB if that's less. So jitter doesn't overflow your software's socket, and a heavy stream wobbles less than voice does.
- **Jitter loses no packet,** so a promised call still gets through. One that it would carry into an outage, or past the voyage's end, arrives in the last millisecond before that.
- **Live, the last second before an outage or the voyage's end can still lose datagrams.** Up to `N` ms of traffic arrives in that last millisecond, and can't be spread out. What doesn't fit in the receiver's socket is lost, though its line says `SENT`. Linux's usual buffer holds about 90 datagrams of 1,200 bytes, or 12 of 16,000. So end a heavy call a second early, or give your software a larger buffer.
- **`WINDOWS` and `DAILY` don't count it.** They go by the satellite's own delay, which also leaves out the time to transmit a packet. That's up to 20 ms in the five-minute call, so if it can bear 150 ms in all, with 30 ms of jitter, ask for 100.

## A voyage
A voyage is a folder of four files, like example/fjord. Angles are in degrees, and times are in RFC 3339. It may last up to 100 days. The link is worked out before the relay listens, which takes about 7 s on four cores for a fortnight among mountains.

| File | What's in it |
|-|-|
| route.csv | `time,latitude,longitude,heading`. The ship follows a great circle to each waypoint at a steady speed. A heading holds for the leg that starts there. If it's blank, the bow points along the course, so a ship that lies still needs one. |
| terrain.asc | An Esri ASCII grid of heights in metres, with its corner and cell size in degrees. Cells with no data, and all that's off the grid, are sea. |
| ship.json | The antenna's height above the sea, the lowest elevation that it can use, and the obstructions. Each runs clockwise from `from` to `to`, counted from the bow, and up to the elevation `top`. |
| satellites.csv | `time,satellite,azimuth,elevation,kbps,delay_ms`, as seen from the ship, with azimuths from true north. A satellite moves steadily from one row to its next, with the first row's rate and one-way delay. It's absent between rows that are more than `--max-gap` apart, which is 10m unless you set it. |

A ship or a sight line that's exactly on the edge between two cells is in the eastern one, or the northern one. On the grid's outer edge, it's in the cell that's there.

If the ship is outside the terrain grid at the start of any second, the relay writes one line to standard error before it listens, and then runs as usual. A cell with no data is on the grid. The time is in milliseconds since the departure:

    warning: off the terrain grid for 946 of 3600 seconds, first at 2654000; that is taken as open sea

The link uses the fastest satellite in sight. One gives a quarter of its rate if its sight line passes within 2° above the land, or within 2° above or beside a part of the ship. Passing beside a cliff doesn't slow it. Any cell above sea level counts as land, even if it's lower than the antenna, so long as the line passes over it and is less than 2° above its top somewhere, as seen from the antenna. Open sea doesn't count, and nor does land that's out of sight behind the sea's horizon.

## The protocol
It's lines of text over TCP. Times are milliseconds since the departure.

| Command | Answer |
|-|-|
| `OUTAGES` | An `OUTAGE` line for each, and then `END` with the totals. The cause is `terrain`, `ship:NAME` or `no_satellite`. If a turn would help, `any_of` has the whole-degree headings that clear all of it, and `steer` is the one that takes the smallest turn. An outage takes several lines, with one number, if its cause changes or no one heading lasts. |
| `LOOK time` | `POSITION`, a `SATELLITE` line for each that's high enough, with what hides it, and then `LINK up …` or `LINK down`. `delay_ms` is the satellite's own, and `jitter_ms` follows it if there's any jitter. |
| `WINDOWS length kbps delay` | A `WINDOW` line for each window that the call fits in, and then `END` with their number. `utc` is its beginning, `kbps` its lowest rate and `delay_ms` its greatest delay. `then` is what follows: `outage`, `voyage_over`, or `slow` if the link is up but not good. |
| `DAILY length kbps delay first last zone` | A `DAY` line for each date that counts, and then `END` with the usual time and the totals. |
| `JOIN name ship`, `JOIN name shore` | `READY`, once someone has joined the other side. Each call has a link to itself. |
| `SEND time payload` | `SENT arrives=time`, or `LOST` and one of `outage`, `congestion` and `voyage_over`. The payload is the rest of the line, up to 65,507 bytes. Write `%`, line breaks and any other bytes as `%XX`. |
| `NEXT time` | The next packet that arrives by then, as `PACKET sent=time arrives=time payload`, or else `TIME time`. |
| `WAIT time` | Every packet that arrives by then, and then `TIME time`. |
| `BYE` | `BYE`. It promises your partner that you'll send nothing more. |

A call doesn't run in real time, so an hour can be played in a moment. Each caller has a clock, which `SEND`, `NEXT` and `WAIT` move forward, and can't name a time before it. `NEXT` stops the clock at the packet's arrival, so you can answer at that moment. The relay holds an answer back until nothing that your partner might still send could change it.

A caller can send up to 64 MB of commands before it reads any answers. With more, it has to read as it goes. A long script is only taken in as the call proceeds, so run the two callers at the same time.

A refusal is `ERROR code: message`, and ends the connection.

### What fits
`WINDOWS` and `DAILY` work before or during a call, and move no clock. `length` is 1 to 86,400,000 ms, `kbps` is 1 to 1,000,000 and `delay` is 1 to 60,000 ms. A value that's malformed or out of range is refused with `bad_plan`.

A second is good if `LOOK` shows the link up, with at least that rate and at most that delay. A window is an unbroken run of good seconds, taken whole. A call fits at `start` if one window has `from <= start` and `start + length + delay < until`. Its spare time is the most that it could be moved, both earlier and later, and still fit there.

A daily call may start on any whole minute from `first` to `last`, including both, and may end after `last`. Those are `HH:MM`, on a clock that's `zone` ahead of UTC, which is `+HH:MM` or `-HH:MM`, up to 14:00. If `last` is before `first`, the hours run past midnight, and belong to the date on which they begin. A start is rounded down to whole milliseconds since the departure. A date counts if any of its starts is at or after the departure and before the voyage's end.

The usual time is the one that fits on the most dates. Ties go to the one whose least spare time on those dates is greatest, and then to the earliest, counting from `first`. If nothing fits on any date, it's `time=none`.

| A date is | If |
|-|-|
| `usual` | The usual time fits. |
| `moved` | It doesn't, but another start does. The line has the start with the most spare time, and the earliest of equals. |
| `none` | No start fits. `longest_ms` is the greatest length that one would fit, or 0. |

## What's proved, and what's tested
The relay looks at the sky once for each second of the voyage, and takes that to hold for the whole second. So "in sight" below means at the start of that second, and a packet can cross for up to a second after the last satellite has really gone. The proofs take as given where the ship and the satellites are then, and which of them the land hides or grazes. They don't rule out a crash.

Where a proof says that a packet isn't lost, it means that the link gives it an arrival time. A scripted call can still be `jammed`, and a live datagram can still be dropped by a full socket buffer, with no warning. Jitter makes the first likelier on a fast link, since it keeps more in flight, and the second in the last second of sight.

These are proved of the link:

- A packet is only given an arrival time if some satellite is in sight at every moment from its sending to its arrival. Arrivals are later than the sending, and in order.
- Each second has the rate and the delay of the best satellite in sight, with a quarter of its rate if it grazes the land or is within 2° of the ship.
- A packet takes just the time that the rate, the delay, its extra delay and the packets ahead of it call for. The extra delay is 0 to `N` ms. It's only cut short where sight ends, and is never raised for a packet that would arrive `N` ms or more behind the one ahead without jitter. Which of the others are spread out is only tested. A packet is only lost if sight is lost before it could arrive with no extra delay, or if it would wait over 2 s for its turn.
- Given the same traffic, the link loses the same packets with jitter as without, and its transmitter is just as busy. Jitter makes each of the rest 0 to `N` ms later.
- A link is idle at first, and again within ten minutes of its latest packet. An idle link with ten minutes of sight ahead never loses a packet.

Of the outages that are found:

- They cover exactly the seconds when no satellite is in sight, in order and each second once. One is only split where its cause changes, its headings all stop serving, or a turn begins to help.
- Each has the place where it begins, and a cause that's true at every second of it.
- Its headings are exactly the whole degrees that give sight of a satellite at every second of it, past the land and all of the ship's obstructions. If it has none, no whole degree would clear even a second of it.
- The suggested heading is the one of those that takes the smallest turn, and the ranges for `any_of` hold just those.

Of planning a call:

- Where a call fits, an idle link loses none of the packets that keep to its rate and length, with any jitter. They can take longer than the call's `delay`, which leaves out the jitter and the time to transmit them.
- The search for windows finds every one that the call fits in, in order, and nothing else. Each has its true lowest rate, greatest delay and ending. They're found 10,000 at a time, and joining those batches is only tested.
- Just the dates that count are found, in order. The usual time fits the most dates, with ties settled as above.
- A date is `usual` exactly if that time fits, and `none` exactly if no start does. A `moved` date has its best start. Every `from`, `spare_ms` and `longest_ms` is exact.

Of a call:

- A caller is handed only those of its partner's packets that were given an arrival time, with those times, once each, unchanged and in order. None is handed over before it's due, and a caller is never told that nothing came while one is due.
- If two calls on one voyage, with the same jitter, have got through the same sends and waits, they've had the same fates and deliveries, whichever caller ran ahead.
- Two callers never both have to wait, and nobody has to wait for a partner that has left. A call is only `jammed` if both are sending to a full inbox, and `partner_lost` only comes once all that the partner sent has been read.

Of the live relay:

- A datagram that the relay reads is given the arrival time, or the loss, that it would get in a call that sent the same sizes at the same times. Nothing is sent on but the payloads that crossed, unchanged, and none before the relay's clock has reached its arrival time.
- A datagram keeps its ship address while it crosses. Toward the ship, it's handed to that address and no other. Working out which address a reply is for is only tested.

These are only tested:

- Reading the files, and the geometry that places the ship and the satellites and follows a sight line over the land. Sight lines are compared with a separate, slow calculation, over square and oblong cells, near and far, and over low land on either side of the horizon. Those from a cell's edge are compared with those from just inside it, and skipping low land is compared with visiting every cell. Which satellites are up is compared with a plain search of the table.
- That the extra delays are equally likely, and unrelated from one packet to the next and between the directions. That `--jitter-ms` is read, that a live datagram gets its own direction's jitter, and that jitter changes no outage, window or daily time.
- That land far from the sight lines doesn't make the relay much slower to listen. slow/low_satellites.py times a fortnight, and is run by hand on an idle machine.
- That jitter overflows no socket. Drawn even streams and their echoes are played into a model of Linux's usual buffer. slow/live_jitter.py tries real sockets and times the hand-overs, and is run by hand on an idle machine.
- The warning about the grid. It's compared with a count in whole numbers, on drawn routes and grids.
- Reading commands, and the wording of the answers. That includes the numbers and totals in `OUTAGES`, which are compared with `LOOK`, and whether a loss is called `outage` or `voyage_over`.
- The numbers, dates, times of day and totals that `WINDOWS` and `DAILY` print. On drawn voyages, the windows are compared with `LOOK`, and the whole answer to `DAILY` with a slow model. That neither moves a clock is tested too, and so is that each answers within two seconds on a voyage of 100 days.
- That calls are kept apart by name, that a waiting connection is woken, and that `WAIT` goes on until no more is due.
- That answers are written out whole and in order, and are the same however late a caller reads them.
- That a call is refused at the same point each time. Generated calls are played with the callers running at different speeds, and 32 calls are played at once on the built program.
- That the live clock keeps real time, and that each datagram is read whole and goes to the right socket once, in order and without delay. On a simulated network that's checked to the millisecond, with both sides sending at once.
- That the ship's sockets share one link, that each is a sender of its own and gets its own replies, which of them are remembered, and the warning about too many. Drawn traffic from up to 1,000 sockets is compared with a plain model. The resting of ports is tried on the built program, with 60,000 addresses, and so is the order of replies under overload.
- That the lines which are waiting when the relay is stopped get printed, if their reader comes within a second.

That a connection begins and finishes each command in turn is checked on every command, as the relay runs.

## The source
In src/, route, grid, ship and sky read the four files. peaks bounds the land's height in any part of the grid. terrain and view work out what the antenna sees, forecast and outages do that for the whole voyage, and link decides each packet's fate. jitter draws its extra delay and spreads out bunches, and lateness proves that this only delays it. windows finds where a call fits, daily chooses its time by the rules in daily_rules, and promise proves that it gets through. call has the rules of a call, inbox holds a caller's packets, and history says what each caller should be told, for the proofs. exchange shares calls between connections, protocol and talk speak TCP, and outbox writes their answers. live carries UDP, with a lane for each direction, datagram reads a socket, senders keeps one toward the shore for each ship address, and journal prints what became of each datagram.
