# Reviews

## 2027-01-08, of 4647f66

### Bugs, worst first
Both use this voyage. The ship lies still for ten minutes, with one satellite in sight:

    route.csv       time,latitude,longitude,heading
                    2027-06-14T08:00:00Z,78,15,0
                    2027-06-14T08:10:00Z,78,15,
    ship.json       {"antenna_height_m": 24, "min_elevation": 0, "obstructions": []}
    satellites.csv  time,satellite,azimuth,elevation,kbps,delay_ms
                    2027-06-14T08:00:00Z,s,90,50,20000,40
                    2027-06-14T08:10:00Z,s,90,50,20000,40
    terrain.asc     ncols 1
                    nrows 1
                    xllcorner 10
                    yllcorner 73
                    cellsize 10
                    0

**1. With much jitter on a fast link, a promised live call loses datagrams without warning.**

- Input: run it live, with `--jitter-ms 1000`. The shore is a plain UDP echo server in C, and all sockets have Linux's usual 212,992-byte buffer. For 8 s, the ship sends evenly, at either rate in the table. `WINDOWS 8000 20000 40` says that the call fits.
- Right answer: every datagram comes back, as they all do with `--jitter-ms 0`. README says "Jitter loses no packet, so a promised call still gets through", and so does rule 7. NOTES.md excuses a live burst, but this software starts none: it sends evenly, and the shore answers each datagram as it comes.
- What it did: the table shows three runs of each. Every printed line says `SENT`, even for the ship's datagrams that the shore never got. Most of the lost replies have no line, and standard error is empty. So a planner would blame the software, or the jitter buffer.

| The ship sends | Sent | Back with 0 | At the shore with 1000 | Back with 1000 |
|-|-|-|-|-|
| 1,200 bytes, 2,000 times a second | 16,000 | all | all | 15,717 to 15,931 |
| 16,000 bytes, 100 times a second | 800 | all | 738 to 748 | 706 to 722 |

With `--jitter-ms 300`, the second lost 5. Voice at 50 datagrams a second lost none with 1000, and nor did 1,200 bytes at 1,000 a second.

**2. Land that's no higher than the antenna doesn't slow the link, however close the sight line passes.** This is minor, since it takes a satellite below 2°, as a geostationary one is at 80° north.

- Input: set both elevations to 1 and both rates to 704. Put a 20 m island about 900 m to the east, with this terrain.asc, and ask `LOOK 0`:

      ncols 3
      nrows 1
      xllcorner 14.98
      yllcorner 77.99
      dx 0.03
      dy 0.02
      0 0 20

- Right answer: `sight=grazing` and `kbps=176`. The line passes about 1.3° above the island, and README and NOTES.md give a quarter of the rate within 2° above the land.
- What it did: `sight=clear` and `LINK up kbps=704`, and `WINDOWS 300000 256 150` promises the whole voyage. It's `clear` at an elevation of 0.1 too. An island of 24 m is `clear`, and one of 25 m is `grazing`.

### For the owner to decide
The first three are gaps that README or NOTES.md names.

- **Voice gets much less wobble than a large `N` suggests,** since packets stay in order. In README's call, with a packet every 20 ms, the extra delays cover 0 to 30 at `N` = 30. At 300, 98% are from 108 to 298. At 1000, 98% are from 604 to 991, and none is under 483. So a buffer of about half of `N` plays them all. Should jitter be able to reorder packets?
- **A promised call can take longer than its `delay` plus `N`.** `WINDOWS` and `DAILY` count neither the jitter nor the time to transmit a packet. Take a satellite of 256 kbps and 120 ms, with `--jitter-ms 30`, and ask for 120, as README advised for a call that can bear 150. It fits, but with 612 bytes every 20 ms, 9,623 of 15,000 packets took over 150 ms, and up to 170. Without jitter they take 140. README's advice is now corrected, but NOTES.md's third question still says "up to `N` ms more". Should the two commands count these?
- **Jitter alone can jam a scripted call,** since it keeps more in flight. At 200,000 kbps and 40 ms, with 24,000 bytes each way every millisecond and a `WAIT` before each, the call gets through with 0. With 1000 it's `jammed` before any packet arrives.
- **Voyages can't share a large terrain file by a symbolic link.** One that leads out of the folder is refused with exit status 2, and a message about package.stet that a planner can't act on.

### Also tried, with nothing found
- Jitter: 78,764 drawn packets at each of 1, 30, 999 and 1000, against 0, with twelve calls at once. The losses were the same, none was over `N` later, none crossed an outage, and repeats were identical. The draws showed no correlation over 32 packets or between the directions. Odd values of the option.
- Sight lines: 1,000 against a separate calculation, from 65° south to 85° north and across the date line. One differed, by 0.02°, which is within that calculation's step.
- Files: misnamed, missing and repeated columns, repeated rows, byte-order marks, CRLF, far dates, no satellites, odd no-data marks, and the pole.
- Commands: malformed and overlong lines, odd payloads, a refusal early in a 21 MB script, the voyage's last millisecond, and a stranger who asks for a taken side.
- Live: empty and largest datagrams, their fates replayed in a call, a restart while busy, and the relay pointed at itself.
- Size: with 66 satellites and a grid of 7,000 by 7,000, it listens after 10 s for a fortnight and 63 s for 100 days. A fortnight with one satellite at 3° takes 51 s. `OUTAGES`, `WINDOWS` and `DAILY` then answer within 0.1 s.

## 2027-01-08, of 83ac6b8
This looked where the review above didn't. The code is unchanged since then, so its two bugs are still open.

### Bugs, worst first
**1. A ship that sails due north along the edge of a terrain cell gets dozens of outages that aren't there.** Round longitudes often fall on an edge, as the example's 15.2 and 15.5 do. It matters where the cells on the two sides give different answers.

- Input: the example, with both `15.2` in route.csv changed to `15.16`. Ask `OUTAGES`, and `DAILY 300000 256 150 10:00 10:15 +02:00`.
- Right answer: the same as for 15.160001 or for 15.159999, which are 2 cm to either side. The ship keeps to one meridian, so whichever cell owns the edge, it can't go in and out of the shore from one second to the next. Rule 4 says that nothing is listed that isn't an outage.
- What it did: 32 extra `terrain` outages, of one or two seconds each, with no warning. `LOOK 408000` and `LOOK 410000` are `clear`. `LOOK 409000` blames a cell to the west, for a satellite in the south-east.

| Longitude | Outages | `DAILY` |
|-|-|-|
| 15.160001 | 5 | `usual time=10:07` |
| 15.16 | 37 | `none longest_ms=51849` |
| 15.159999 | 5 | `none longest_ms=0` |

It happens in open water too, if the sight line runs along an edge. Take the first review's voyage, and sail from `78.01,15` to `78.03,15`, with the satellite at azimuth 180 and elevation 5, and this terrain.asc. That gives 58 outages in ten minutes. At 14.999999 there's none, and at 15.000001 there's one.

    ncols 2
    nrows 2
    xllcorner 14.9
    yllcorner 77.9
    dx 0.1
    dy 0.1
    0 0
    0 900

**2. With more than 64 ship sockets, jitter loses replies that the shore sent at once.** This isn't the first review's bug 1. The system counted no overflow of any socket buffer, and 64 sockets lose nothing.

- Input: the example, live from 420000, with `--jitter-ms 1000` and a plain UDP echo server in C. For 8 s, the ship sends 32 bytes every millisecond, from 100 sockets in turn. `WINDOWS 8000 480 40` says that the call fits.
- Right answer: all 8,000 come back, as they do with `--jitter-ms 0`. README says "Jitter loses no packet, so a promised call still gets through". It does say that later replies to a forgotten address are dropped, but the shore answers each datagram as it comes, and only the jitter differs.
- What it did: the shore got all 8,000, and 191 to 307 replies were lost, in three runs. They have no line, every printed line says `SENT`, and standard error is empty. A new socket for each request lost 310, and none with 0.

On the first review's voyage, with 100 sockets that each send 60 bytes 50 times a second, no replies were lost with 0 or 30. With 100 it was 0.5%, with 300 it was 9%, and with 1000 it was 32%.

**3. Low satellites and one mountain make the relay take minutes to listen, though no sight line goes near the mountain.** The answers are right.

- Input: the example's ship, with `min_elevation` 0, sails from `78,15` to `77.9,15.1`. Three satellites stay at elevation 3 and azimuths 170, 180 and 190, as geostationary ones do at Svalbard. Each has a row at either end of the voyage, with `--max-gap 100d`. In this terrain.asc, the mountain is over 20 km to the east:

      ncols 3
      nrows 1
      xllcorner 14
      yllcorner 77
      dx 1
      dy 2
      0 0 1700

- Right answer: it listens within seconds, as it does with 0 in place of 1700, which gives the same outages. README says "about 7 s on four cores for a fortnight among mountains".
- What it did: it printed nothing for the times below, on four cores. For most of the 108 s it used only one.

| Voyage | Without the mountain | With it |
|-|-|-|
| A fortnight on heading 90, with no outage | 0.3 s | 25 s |
| A fortnight on heading 0, behind the funnel | 4.5 s | 108 s |
| 100 days on heading 90 | 2.4 s | 166 s |

### For the owner to decide
Both are gaps that README names.

- **A satellite table that's never used gives no warning.** With rows an hour apart, rows 10 minutes and 1 ms apart, or the wrong year, the whole voyage is one `no_satellite` outage, and nothing says why. Should it warn, as it does for a route that's off the grid?
- **Even without jitter, 65 sockets that send at the same moment lose a reply,** on a link that's fast enough to deliver them together. Three of four such rounds did, with an echo server, and no line was printed for the lost replies. Should a dropped reply have a line?

### Also tried, with nothing found
- The ten-minute limits, in real time: a silent caller, a silent partner, a slow partner, a late partner and none at all, and a caller that reads slowly or never.
- Connections: a 65th caller, a caller that half-closes while it waits, one that's killed in `WAIT`, CRLF, and 5 MB after `BYE`. Eight calls at once, each side sending 60 MB before it reads.
- Live traffic beside scripted calls and 300,000 `LOOK`s. None was lost, and the worst was about 30 ms late. README's 224,000 kbps over 600 ms, live, lost 8 of 110,000 to a full socket buffer in one of two runs, which README allows.
- Jitter: a start that's moved by 1 to 1,024 ms gives unrelated delays, in either direction.
- Files: ten ways to write a time, short and long rows, quotes, decimal commas, odd numbers, a route pasted twice, a repeated JSON key, and obstructions that begin or end at 0 or 360 or have no width.
- Options: odd folder names, a folder reached through a link, odd values of `--max-gap`, IPv6 and `localhost` addresses, and a live port that's in use.
- Size: a fortnight with 4.8 million satellite rows listens after 16 s, in 1.2 GB. One with a waypoint for each second takes under 1 s.
