# fjordlink
Before you promise daily calls from a polar cruise, fjordlink lets you try your software on the satellite link that the ship will really get. You give it the route, the terrain, the ship's own obstructions and the satellites' positions. It relays packets between a pretend ship and the shore, and blocks or slows them as cliffs and the funnel hide the satellites. It also lists every outage, with its cause and any heading that would clear it, and finds a time for a daily call.

## Run it
Build the relay, and start it on the example, which is an hour in an invented fjord:

    stet build
    tmp/main --voyage example/fjord --listen 127.0.0.1:7400

In another terminal, in bash, ask for the outages:

    talk() { (exec 3<>/dev/tcp/127.0.0.1/7400; printf '%s\n' "$@" BYE >&3; cat <&3); }
    talk OUTAGES

Times are milliseconds since the departure. This line of the answer says that the funnel is in the way for eight minutes, and that steering 090° would clear it:

    OUTAGE 3 from=1200000 until=1687000 utc=2027-06-14T08:20:00.000Z at=78.05753,15.27486 cause=ship:funnel steer=90 any_of=0-24,90-220,254-359

Now make a call, with one packet before that outage and one during it:

    talk 'JOIN demo ship' 'SEND 300000 hello' 'SEND 1300000 still there?' &
    talk 'JOIN demo shore' 'WAIT 3600000'

The ship is told `SENT arrives=300041` and `LOST outage`, and the shore gets `PACKET sent=300000 arrives=300041 hello`. A scripted call like this doesn't run in real time, so an hour is played in a moment.

### Find a time for a daily call
Describe the call by its length in milliseconds, the kbps that it needs and the one-way delay that it can bear. This asks when five minutes at 256 kbps and 150 ms could start, from 10:00 to 11:00 on a clock that's two hours ahead of UTC:

    talk 'DAILY 300000 256 150 10:00 11:00 +02:00'

    DAY 2027-06-14 usual time=10:07 from=420000 spare_ms=179849
    END time=10:07 usual=1 moved=0 none=0

So promise 10:07, which could be almost three minutes early or late. A longer voyage has a line for each date. `talk 'WINDOWS 300000 256 150'` lists every stretch that the call fits in.

Count 28 bytes of headers on each packet, and ask for more kbps if your software sends in bursts. **Subtract the jitter and the time to transmit a packet from the delay,** because both commands go by the satellite's own. A packet of 612 bytes takes 20 ms to transmit at 256 kbps, so if the call can bear 150 ms in all, with 30 ms of jitter, ask for 100.

### Try your own software
Software that speaks UDP, from any number of sockets on the ship to one port on shore, needs no changes. Stop the relay, and start it again with the shore's server as `--live-shore`. Then point the ship's program at `--live-listen`:

    tmp/main --voyage example/fjord --listen 127.0.0.1:7400 --jitter-ms 30 \
      --live-listen 127.0.0.1:7401 --live-shore 127.0.0.1:9000 --live-from 420000

The ship's first datagram is sent at `--live-from`, which here is 10:07, and from then the voyage runs in real time. The relay prints the time, size and fate of each datagram. The ship's sockets share one link, but the shore sees each as a sender of its own.

The link is steady unless you set `--jitter-ms N`, which gives each packet, scripted or live, an extra delay of 0 to `N` ms. Raise `N` until your software stutters. The stutter can be repeated, since the same sizes at the same times get the same delays. Packets stay in order, so those that are sent close together lean toward the longer delays.

The relay has no accounts, so listen only where you trust the callers.

## Describe your own voyage
A voyage is a folder of four files, like example/fjord. Angles are in degrees, and times are in RFC 3339.

| File | What's in it |
|-|-|
| route.csv | The columns are `time,latitude,longitude,heading`. The ship follows a great circle to each waypoint at a steady speed. A heading holds for the leg that starts there. If it's blank, the bow points along the course, so a ship that lies still needs one. |
| terrain.asc | This is an Esri ASCII grid of heights in metres, with its corner and cell size in degrees. Cells with no data, and all that's off the grid, are sea. The relay warns if the ship leaves the grid. |
| ship.json | This has the antenna's height above the sea, the lowest elevation that it can use, and the obstructions. Each runs clockwise from `from` to `to`, counted from the bow, and up to the elevation `top`. |
| satellites.csv | The columns are `time,satellite,azimuth,elevation,kbps,delay_ms`, as seen from the ship, with azimuths from true north. A satellite moves steadily from one row to its next, with the first row's rate and one-way delay. It's absent between rows that are more than `--max-gap` apart, which is 10m unless you set it. |

The link uses the fastest satellite in sight. One gives a quarter of its rate if its sight line passes within 2° above the land, or within 2° above or beside a part of the ship. All this is worked out before the relay listens, which takes about 7 s on four cores for a fortnight among mountains.

**If a file is refused with a message about package.stet,** it's a symbolic link that leads out of the voyage's folder. You don't need to change package.stet. Copy the file into the folder, or share a large one by a hard link, which is `ln` without `-s`. A symbolic link within the folder works, and so does giving `--voyage` a link to the whole folder.

**If the whole voyage is one `no_satellite` outage,** the satellite table may never have been used, and the relay gives no warning of that. Check that its dates, including the year, match the route's. Then check that each satellite's rows are no more than `--max-gap` apart. Hourly rows need `--max-gap 1h`.

## Commands
Callers send lines of text over TCP. A refusal is `ERROR code: message`, and ends the connection.

| Command | Answer |
|-|-|
| `OUTAGES` | An `OUTAGE` line for each, and `END` with the totals. The cause is `terrain`, `ship:NAME` or `no_satellite`. `any_of` has any whole-degree headings that clear all of it, and `steer` takes the smallest turn. An outage takes several lines, with one number, if its cause changes or no one heading lasts. |
| `LOOK time` | `POSITION`, a `SATELLITE` line for each that's high enough, with what hides it, and `LINK down` or `LINK up`, with the rate, the satellite's delay and any jitter. |
| `WINDOWS length kbps delay` | A `WINDOW` line for each window that the call fits in, with its lowest rate and greatest delay, and `END` with their number. `then` is what follows: `outage`, `voyage_over`, or `slow` if the link is up but not good enough. |
| `DAILY length kbps delay first last zone` | A `DAY` line for each date, and `END` with the usual time and the totals. The call may start on any whole minute from `first` to `last`, which are `HH:MM` on a clock that's `zone` ahead of UTC. |
| `JOIN name ship`, `JOIN name shore` | `READY`, once someone has joined the other side. Each call has a link to itself. |
| `SEND time payload` | `SENT arrives=time`, or `LOST` and one of `outage`, `congestion` and `voyage_over`. The payload is the rest of the line. Write `%`, line breaks and any other bytes as `%XX`. |
| `NEXT time` | The next packet that arrives by then, as `PACKET sent=time arrives=time payload`, or else `TIME time`. |
| `WAIT time` | Every packet that arrives by then, and then `TIME time`. |
| `BYE` | `BYE`. It promises your partner that you'll send nothing more. |

Each caller has a clock, which `SEND`, `NEXT` and `WAIT` move forward, and can't name a time before it. `NEXT` stops the clock at the packet's arrival, so you can answer at that moment. The relay holds an answer back until your partner can no longer change it, so run the two callers at the same time.

A window is a whole, unbroken run of seconds with at least the call's rate and at most its delay. A call fits at `start` if one window has `from <= start` and `start + length + delay < until`. Its spare time is the most that it could be moved, both earlier and later, and still fit there.

The usual time is the one that fits on the most dates, and those dates are `usual`. Any other is `moved` to its start with the most spare time. If no start fits, it's `none`, and `longest_ms` is the greatest length that would fit, or 0.

## Limits
[NOTES.md](NOTES.md) has the finer rules.

| What | Limit | Beyond it |
|-|-|-|
| A voyage | 100 days | The relay doesn't start. |
| `--jitter-ms` | A whole number from 0 to 1,000 | The relay doesn't start. |
| A plan | `length` 1 to 86,400,000, `kbps` 1 to 1,000,000, `delay` 1 to 60,000, `zone` -14:00 to +14:00 | It's refused with `bad_plan`, as a malformed one is. |
| Connections | 64 | The next is refused with `server_full`. |
| A caller that's silent, leaves its answers unread or waits for a partner to join | 10 minutes | It's disconnected. |
| A payload | 65,507 bytes | It's refused with `bad_payload`, or lost if it's live. |
| A packet's wait for its turn to be transmitted | 2 s | It's lost to `congestion`. |
| A scripted call's packets, unread or in flight | 16 MB each way | `SEND` waits. If both callers do, even a promised call is `jammed`. So `WAIT` as you go, or try a very fast call live. |
| Commands that a caller sends before it reads | 64 MB | It has to read as it goes. |
| Live ship addresses, each a host and a port | The latest 500 | Replies to the oldest are dropped. The relay warns once if one is forgotten within a second. |
| A burst of live datagrams | What a socket holds, usually 90 of 1,200 bytes or 12 of 16,000 | The rest are lost with no warning. Jitter can cause this in the last second before an outage or the voyage's end, even if the line says `SENT`. So end a heavy call a second early, or give your software a larger buffer. |

## What's proved, and what's only tested
The relay looks at the sky at the start of each second, and takes that to hold for the whole second. So a packet can cross for up to a second after the last satellite has really gone. The proofs take as given where the ship and the satellites are, and which of them the land hides or grazes. They don't rule out a crash, a `jammed` call or a full socket.

These are proved:

- **No packet crosses while every satellite is hidden.** One is only lost if sight ends before it could arrive without jitter, or if it would wait over 2 s for its turn. The rest arrive in order, after just the time that the best satellite's rate and delay, the jitter and the packets ahead call for.
- **A suggested heading always clears the ship and the land,** at every second of its `OUTAGE` line. `any_of` has exactly the whole degrees that do, and `steer` takes the smallest turn.
- **The same timed traffic gets the same deliveries,** on one voyage with one jitter, whichever caller runs ahead. A live datagram gets the arrival time or the loss that it would in a scripted call.
- The outages cover exactly the seconds when no satellite is in sight, and each has its true place and cause.
- Jitter loses no packet, takes no time on the transmitter, and makes each packet 0 to `N` ms later.
- Where a call fits, an idle link loses none of the packets that keep to its rate and length, with any jitter. A link is idle at first, and again within ten minutes of its latest packet.
- The search for windows finds exactly those that the call fits in, with their true rates, delays and endings. `DAILY` picks its dates, its usual time and each date's start by the rules, and every `from`, `spare_ms` and `longest_ms` is exact.
- A caller is handed only its partner's packets that crossed, once each, unchanged, in order and never early. It's never told that nothing came while one is due, and two callers never both have to wait.
- The live relay sends on nothing but the payloads that crossed, unchanged and never early. Each keeps its ship address while it crosses.

These are only tested:

- Reading the files, placing the ship and the satellites, following a sight line over the land and the warning about the grid are tested, mostly against separate, slow calculations.
- Reading options and commands and writing answers are tested, including the numbers and totals that they print, the name of a loss, and the joining of windows, which are found 10,000 at a time.
- Tests check that jitter's delays are equally likely and unrelated, that each direction gets its own, and that it changes no outage or window. They also check which packets it spreads out, and that this keeps a socket from overflowing.
- Tests check that calls are kept apart, that a waiting caller is woken, and that answers and refusals are the same however fast the callers run and read.
- Live, tests check that the clock keeps real time, that each datagram is handed over once and promptly, which address a reply is for, which addresses are remembered, and what's printed.
- Scripts check that `WINDOWS` and `DAILY` answer within two seconds on a voyage of 100 days, and that distant land doesn't make the relay much slower to listen.

That a connection begins and finishes each command in turn is checked on every command, as the relay runs.

## The source
`stet prove --thorough` checks the proofs, and `stet test --thorough --scripts` runs the tests. src/main.stet reads the options, and starts these modules:

| Job | Modules in src/ |
|-|-|
| Reading a voyage | `voyage` loads the folder, and `route`, `grid`, `ship` and `sky` each read a file, helped by `input`. |
| Following a sight line | `terrain` follows it over the cells, which `layout` places and `heights` holds. `sphere` and `angles` have the arithmetic. |
| Finding the outages | `view` works out one second, `forecast` does the whole voyage, and `outages` finds the causes and headings. |
| Deciding a packet's fate | `link` decides it, and `jitter` draws and spreads its extra delay. `lateness` proves that this only delays it. |
| Planning a call | `windows` finds where it fits, and `daily` chooses its time by `daily_rules`. `promise` proves that it gets through. |
| Scripted calls | `call` has the rules, `inbox` holds a caller's packets, and `exchange` shares calls between connections. `history` says what a caller should be told, for the proofs. |
| TCP | `talk` serves a connection, `protocol` reads and words its lines, and `outbox` writes them. |
| Live UDP | `live` carries datagrams, with a `lane` each way. `datagram` reads a socket, `senders` keeps one for each ship address, and `journal` prints the fates. |

| Tests | What they do |
|-|-|
| src/*.tests | Each tests the module of its name. samples.tests has what they share. |
| src/scenes/ | These run the whole relay on a simulated network and clock, with a file for each subject. relay, clients and voyages have their helpers. |
| test/ | These scripts run the built relay on real sockets, by way of harness.py. |
| slow/ | These need an idle machine, so run them by hand, after `stet build`. |
