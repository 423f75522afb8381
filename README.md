# fjordlink
A relay that gives two callers the connection that a ship would have along its planned route, as cliffs and its own funnel hide the satellites. It blocks or slows their packets as the sight lines change, and lists every outage with its cause and the headings that would clear it.

## Try it
Build it, and start it on the example, which is an hour in an invented fjord:

    stet build
    tmp/main --voyage example/fjord --listen 127.0.0.1:7400

In another terminal, in bash:

    talk() { (exec 3<>/dev/tcp/127.0.0.1/7400; printf '%s\n' "$@" BYE >&3; cat <&3); }
    talk OUTAGES

Among the lines is this one. For eight minutes the funnel is in the way, and steering 090° would clear it:

    OUTAGE 3 from=1200000 until=1687000 utc=2027-06-14T08:20:00.000Z at=78.05753,15.27486 cause=ship:funnel steer=90 any_of=0-24,90-220,254-359

Now make a call, with one packet before that outage and one during it:

    talk 'JOIN demo ship' 'SEND 300000 hello' 'SEND 1300000 still there?' &
    talk 'JOIN demo shore' 'WAIT 3600000'

The ship is told `SENT arrives=300041` and `LOST outage`. The shore gets `PACKET sent=300000 arrives=300041 hello`.

## Trying your own software
Software that speaks UDP, from any number of sockets on the ship to one port on shore, needs no changes. Point the ship's program at `--live-listen`, and give the shore's server as `--live-shore`:

    tmp/main --voyage example/fjord --listen 127.0.0.1:7400 \
      --live-listen 127.0.0.1:7401 --live-shore 127.0.0.1:9000 --live-from 1190000

The ship's first datagram is sent at `--live-from`, here ten seconds before that outage, and from then the voyage runs in real time. The relay prints the time, size and fate of each datagram. Real software never repeats its timing exactly, but a call that sends the same sizes at those times gets the same fates.

The shore sees each ship address (host and port) as a sender of its own, and what it sends back to that sender goes to that address alone. So a program that's restarted on a new port is a new caller. They all share the ship's one link, with one queue in each direction and one clock.

The relay remembers the 64 ship addresses whose datagrams reached the shore most recently, however long they've been silent. A new address is never turned away, and takes the place of the oldest. A datagram that was already given an arrival time still arrives, but later replies to a forgotten address are dropped.

Each sender is a port on the relay's machine, and those run out. With Linux's usual 28,000, a forgotten address's port isn't used again until 20,000 more addresses have been forgotten. A reply that's later than that could reach the port's new owner.

The relay has no accounts. Anyone who can reach it can join a call or send datagrams, so listen only where you trust the callers.

## A voyage
A voyage is a folder of four files, like example/fjord. Angles are in degrees, and times are in RFC 3339. It may last up to 100 days. The link is worked out before the relay listens, which takes about 7 s on four cores for a fortnight among mountains.

| File | What's in it |
|-|-|
| route.csv | `time,latitude,longitude,heading`. The ship follows a great circle to each waypoint at a steady speed. A heading holds for the leg that starts there. If it's blank, the bow points along the course, so a ship that lies still needs one. |
| terrain.asc | An Esri ASCII grid of heights in metres, with its corner and cell size in degrees. Cells with no data, and all that's off the grid, are sea. |
| ship.json | The antenna's height above the sea, the lowest elevation that it can use, and the obstructions. Each runs clockwise from `from` to `to`, counted from the bow, and up to the elevation `top`. |
| satellites.csv | `time,satellite,azimuth,elevation,kbps,delay_ms`, as seen from the ship, with azimuths from true north. A satellite moves steadily from one row to its next, with the first row's rate and one-way delay. It's absent between rows that are more than `--max-gap` apart, which is 10m unless you set it. |

If the ship is outside the terrain grid at the start of any second, the relay writes one line to standard error before it listens, and then runs as usual. A cell with no data is on the grid. The time is in milliseconds since the departure:

    warning: off the terrain grid for 946 of 3600 seconds, first at 2654000; that is taken as open sea

The link uses the fastest satellite in sight. One gives a quarter of its rate if its sight line passes within 2° above the land, or within 2° above or beside a part of the ship. Passing beside a cliff doesn't slow it.

## The protocol
It's lines of text over TCP. Times are milliseconds since the departure.

| Command | Answer |
|-|-|
| `OUTAGES` | An `OUTAGE` line for each, and then `END` with the totals. The cause is `terrain`, `ship:NAME` or `no_satellite`. If a turn would help, `any_of` has the whole-degree headings that clear all of it, and `steer` is the one that takes the smallest turn. An outage takes several lines, with one number, if its cause changes or no one heading lasts. |
| `LOOK time` | `POSITION`, a `SATELLITE` line for each that's high enough, with what hides it, and then `LINK up …` or `LINK down`. |
| `JOIN name ship`, `JOIN name shore` | `READY`, once someone has joined the other side. Each call has a link to itself. |
| `SEND time payload` | `SENT arrives=time`, or `LOST` and one of `outage`, `congestion` and `voyage_over`. The payload is the rest of the line, up to 65,507 bytes. Write `%`, line breaks and any other bytes as `%XX`. |
| `NEXT time` | The next packet that arrives by then, as `PACKET sent=time arrives=time payload`, or else `TIME time`. |
| `WAIT time` | Every packet that arrives by then, and then `TIME time`. |
| `BYE` | `BYE`. It promises your partner that you'll send nothing more. |

A call doesn't run in real time, so an hour can be played in a moment. Each caller has a clock, which `SEND`, `NEXT` and `WAIT` move forward, and can't name a time before it. `NEXT` stops the clock at the packet's arrival, so you can answer at that moment. The relay holds an answer back until nothing that your partner might still send could change it.

A caller can send up to 64 MB of commands before it reads any answers. With more, it has to read as it goes. A long script is only taken in as the call proceeds, so run the two callers at the same time.

A refusal is `ERROR code: message`, and ends the connection.

## What's proved, and what's tested
The relay looks at the sky once for each second of the voyage, and takes that to hold for the whole second. So "in sight" below means at the start of that second, and a packet can cross for up to a second after the last satellite has really gone. The proofs take as given where the ship and the satellites are then, and which of them the land hides or grazes. They don't rule out a crash.

These are proved of the link:

- A packet is only given an arrival time if some satellite is in sight at every moment from its sending to its arrival. Arrivals are later than the sending, and in order.
- Each second has the rate and the delay of the best satellite in sight, with a quarter of its rate if it grazes the land or is within 2° of the ship.
- A packet takes just the time that the rate, the delay and the packets ahead of it call for. It's only lost if sight is lost in that time, or if it would wait over 2 s for its turn.
- A link is idle at first, and again within ten minutes of its latest packet. An idle link with ten minutes of sight ahead never loses a packet.

Of the outages that are found:

- They cover exactly the seconds when no satellite is in sight, in order and each second once. One is only split where its cause changes, its headings all stop serving, or a turn begins to help.
- Each has the place where it begins, and a cause that's true at every second of it.
- Its headings are exactly the whole degrees that give sight of a satellite at every second of it, past the land and all of the ship's obstructions. If it has none, no whole degree would clear even a second of it.
- The suggested heading is the one of those that takes the smallest turn, and the ranges for `any_of` hold just those.

Of a call:

- A caller is handed only those of its partner's packets that were given an arrival time, with those times, once each, unchanged and in order. None is handed over before it's due, and a caller is never told that nothing came while one is due.
- If two calls on one voyage have got through the same sends and waits, they've had the same fates and deliveries, whichever caller ran ahead.
- Two callers never both have to wait, and nobody has to wait for a partner that has left. A call is only `jammed` if both are sending to a full inbox, and `partner_lost` only comes once all that the partner sent has been read.

Of the live relay:

- A datagram has the fate that it would have in a call that sent the same sizes at the same times. Nothing is sent on but the payloads that crossed, unchanged, and none before the relay's clock has reached its arrival time.
- A datagram keeps its ship address while it crosses. Toward the ship, it's handed to that address and no other. Working out which address a reply is for is only tested.

These are only tested:

- Reading the files, and the geometry that places the ship and the satellites and follows a sight line over the land. Sight lines are compared with a separate, slow calculation, over square and oblong cells, near and far. Which satellites are up is compared with a plain search of the table.
- The warning about the grid. It's compared with a count in whole numbers, on drawn routes and grids.
- Reading commands, and the wording of the answers. That includes the numbers and totals in `OUTAGES`, which are compared with `LOOK`, and whether a loss is called `outage` or `voyage_over`.
- That calls are kept apart by name, that a waiting connection is woken, and that `WAIT` goes on until no more is due.
- That answers are written out whole and in order, and are the same however late a caller reads them.
- That a call is refused at the same point each time. Generated calls are played with the callers running at different speeds, and 32 calls are played at once on the built program.
- That the live clock keeps real time, and that each datagram is read whole and goes to the right socket once, in order and without delay. On a simulated network that's checked to the millisecond, with both sides sending at once.
- That the ship's sockets share one link, that each is a sender of its own and gets its own replies, and which of them are remembered. Drawn traffic from up to 300 sockets is compared with a plain model. The resting of ports is tried on the built program, with 60,000 addresses, and so is the order of replies under overload.
- That the lines which are waiting when the relay is stopped get printed, if their reader comes within a second.

That a connection begins and finishes each command in turn is checked on every command, as the relay runs.

## The source
In src/, route, grid, ship and sky read the four files. terrain and view work out what the antenna sees, forecast and outages do that for the whole voyage, and link decides each packet's fate. call has the rules of a call, inbox holds a caller's packets, and history says what each caller should be told, for the proofs. exchange shares calls between connections, protocol and talk speak TCP, and outbox writes their answers. live carries UDP, with a lane for each direction, datagram reads a socket, senders keeps one toward the shore for each ship address, and journal prints what became of each datagram.
