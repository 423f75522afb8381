# fjordlink
A relay that gives two callers the connection that a ship would have along its planned route, as cliffs and its own funnel hide the satellites. It blocks or slows their packets as the sight lines change, and lists every outage with its cause and the headings that would clear it.

## Try it
Build it, and start it on the example, which is an hour in an invented fjord:

    stet build
    tmp/main --voyage example/fjord --listen 127.0.0.1:7400

In another terminal, in bash:

    talk() { (exec 3<>/dev/tcp/127.0.0.1/7400; printf '%s\n' "$@" BYE >&3; cat <&3); }
    talk OUTAGES

Among the lines is this one. For eight minutes the funnel is in the way, and steering 090° would clear it:

    OUTAGE 3 from=1200000 until=1687000 utc=2027-06-14T08:20:00.000Z at=78.05753,15.27486 cause=ship:funnel steer=90 any_of=0-24,90-220,254-359

Now make a call, with one packet before that outage and one during it:

    talk 'JOIN demo ship' 'SEND 300000 hello' 'SEND 1300000 still there?' &
    talk 'JOIN demo shore' 'WAIT 3600000'

The ship is told `SENT arrives=300041` and `LOST outage`. The shore gets `PACKET sent=300000 arrives=300041 hello`.

## Trying your own software
Software that speaks UDP needs no changes. Point the ship's program at `--live-listen`, and give the shore's server as `--live-shore`:

    tmp/main --voyage example/fjord --listen 127.0.0.1:7400 \
      --live-listen 127.0.0.1:7401 --live-shore 127.0.0.1:9000 --live-from 1190000

The ship's first datagram is sent at `--live-from`, here ten seconds before that outage, and from then the voyage runs in real time. The relay prints the time, size and fate of each datagram. Real software never repeats its timing exactly, but a call that sends the same sizes at those times gets the same fates.

The relay has no accounts. Anyone who can reach it can join a call or send datagrams, so listen only where you trust the callers.

## A voyage
A voyage is a folder of four files, like example/fjord. Angles are in degrees, and times are in RFC 3339. It may last up to 100 days. The link is worked out before the relay listens, which takes about 7 s on four cores for a fortnight among mountains.

| File | What's in it |
|-|-|
| route.csv | `time,latitude,longitude,heading`. The ship follows a great circle to each waypoint at a steady speed. A heading holds for the leg that starts there. If it's blank, the bow points along the course, so a ship that lies still needs one. |
| terrain.asc | An Esri ASCII grid of heights in metres, with its corner and cell size in degrees. Cells with no data, and all that's off the grid, are sea. |
| ship.json | The antenna's height above the sea, the lowest elevation that it can use, and the obstructions. Each runs clockwise from `from` to `to`, counted from the bow, and up to the elevation `top`. |
| satellites.csv | `time,satellite,azimuth,elevation,kbps,delay_ms`, as seen from the ship, with azimuths from true north. A satellite moves steadily from one row to its next, with the first row's rate and one-way delay. It's absent between rows that are more than `--max-gap` apart, which is 10m unless you set it. |

The link uses the fastest satellite in sight. One whose sight line passes within 2° of the land or the ship gives a quarter of its rate.

## The protocol
It's lines of text over TCP. Times are milliseconds since the departure.

| Command | Answer |
|-|-|
| `OUTAGES` | An `OUTAGE` line for each, and then `END` with the totals. The cause is `terrain`, `ship:NAME` or `no_satellite`. If a turn would help, `any_of` has the whole-degree headings that clear all of it, and `steer` is the one that takes the smallest turn. An outage takes several lines, with one number, if its cause changes or no one heading lasts. |
| `LOOK time` | `POSITION`, a `SATELLITE` line for each that's high enough, with what hides it, and then `LINK up …` or `LINK down`. |
| `JOIN name ship`, `JOIN name shore` | `READY`, once someone has joined the other side. Each call has a link to itself. |
| `SEND time payload` | `SENT arrives=time`, or `LOST` and one of `outage`, `congestion` and `voyage_over`. The payload is the rest of the line, up to 65,507 bytes. Write `%`, line breaks and any other bytes as `%XX`. |
| `NEXT time` | The next packet that arrives by then, as `PACKET sent=time arrives=time payload`, or else `TIME time`. |
| `WAIT time` | Every packet that arrives by then, and then `TIME time`. |
| `BYE` | `BYE`. It promises your partner that you'll send nothing more. |

A call doesn't run in real time, so an hour can be played in a moment. Each caller has a clock, which `SEND`, `NEXT` and `WAIT` move forward, and can't name a time before it. `NEXT` stops the clock at the packet's arrival, so you can answer at that moment. The relay holds an answer back until nothing that your partner might still send could change it.

A refusal is `ERROR code: message`, and ends the connection.

## What's proved, and what's tested
The relay looks at the sky once for each second of the voyage, and takes that to hold for the whole second. Given where the ship and the satellites are then, and which of them the land hides, these are proved:

- A packet is only given an arrival time if some satellite is in sight at every moment from its sending to its arrival. Arrivals are later than the sending, and in order. An idle link with ten minutes of sight ahead never loses a packet.
- Each heading that's found for an outage, including the suggested one, gives sight of a satellite at every second of it, past all of the ship's obstructions and the land.
- The outages that are found cover exactly the seconds when no satellite is in sight.

These are only tested:

- Reading the files, and the geometry that places the ship and the satellites and follows a sight line over the land. Sight lines are compared with a separate, slow calculation.
- An outage's cause, that no heading which would clear it is left out, and the wording of the answers.
- Rates and delays, and that each packet is handed to the right caller at its arrival time, once and unchanged, over TCP and UDP.
- That the same timed traffic gets the same deliveries. Generated calls are played with the callers running at different speeds, and 32 calls are played at once on the built program.

## The source
In src/, route, grid, ship and sky read the four files. terrain and view work out what the antenna sees, forecast and outages do that for the whole voyage, and link decides each packet's fate. call has the rules of a call, exchange shares calls between connections, protocol and talk speak TCP, and live speaks UDP.
