# Reviews

## 2027-01-08, of 4647f66

### Bugs, worst first
Both use this voyage. The ship lies still for ten minutes, with one satellite in sight:

    route.csv       time,latitude,longitude,heading
                    2027-06-14T08:00:00Z,78,15,0
                    2027-06-14T08:10:00Z,78,15,
    ship.json       {"antenna_height_m": 24, "min_elevation": 0, "obstructions": []}
    satellites.csv  time,satellite,azimuth,elevation,kbps,delay_ms
                    2027-06-14T08:00:00Z,s,90,50,20000,40
                    2027-06-14T08:10:00Z,s,90,50,20000,40
    terrain.asc     ncols 1
                    nrows 1
                    xllcorner 10
                    yllcorner 73
                    cellsize 10
                    0

**1. With much jitter on a fast link, a promised live call loses datagrams without warning.**

- Input: run it live, with `--jitter-ms 1000`. The shore is a plain UDP echo server in C, and all sockets have Linux's usual 212,992-byte buffer. For 8 s, the ship sends evenly, at either rate in the table. `WINDOWS 8000 20000 40` says that the call fits.
- Right answer: every datagram comes back, as they all do with `--jitter-ms 0`. README says "Jitter loses no packet, so a promised call still gets through", and so does rule 7. NOTES.md excuses a live burst, but this software starts none: it sends evenly, and the shore answers each datagram as it comes.
- What it did: the table shows three runs of each. Every printed line says `SENT`, even for the ship's datagrams that the shore never got. Most of the lost replies have no line, and standard error is empty. So a planner would blame the software, or the jitter buffer.

| The ship sends | Sent | Back with 0 | At the shore with 1000 | Back with 1000 |
|-|-|-|-|-|
| 1,200 bytes, 2,000 times a second | 16,000 | all | all | 15,717 to 15,931 |
| 16,000 bytes, 100 times a second | 800 | all | 738 to 748 | 706 to 722 |

With `--jitter-ms 300`, the second lost 5. Voice at 50 datagrams a second lost none with 1000, and nor did 1,200 bytes at 1,000 a second.

**2. Land that's no higher than the antenna doesn't slow the link, however close the sight line passes.** This is minor, since it takes a satellite below 2°, as a geostationary one is at 80° north.

- Input: set both elevations to 1 and both rates to 704. Put a 20 m island about 900 m to the east, with this terrain.asc, and ask `LOOK 0`:

      ncols 3
      nrows 1
      xllcorner 14.98
      yllcorner 77.99
      dx 0.03
      dy 0.02
      0 0 20

- Right answer: `sight=grazing` and `kbps=176`. The line passes about 1.3° above the island, and README and NOTES.md give a quarter of the rate within 2° above the land.
- What it did: `sight=clear` and `LINK up kbps=704`, and `WINDOWS 300000 256 150` promises the whole voyage. It's `clear` at an elevation of 0.1 too. An island of 24 m is `clear`, and one of 25 m is `grazing`.

### For the owner to decide
The first three are gaps that README or NOTES.md names.

- **Voice gets much less wobble than a large `N` suggests,** since packets stay in order. In README's call, with a packet every 20 ms, the extra delays cover 0 to 30 at `N` = 30. At 300, 98% are from 108 to 298. At 1000, 98% are from 604 to 991, and none is under 483. So a buffer of about half of `N` plays them all. Should jitter be able to reorder packets?
- **A promised call can take longer than its `delay` plus `N`.** `WINDOWS` and `DAILY` count neither the jitter nor the time to transmit a packet. Take a satellite of 256 kbps and 120 ms, with `--jitter-ms 30`, and ask for 120, as README advised for a call that can bear 150. It fits, but with 612 bytes every 20 ms, 9,623 of 15,000 packets took over 150 ms, and up to 170. Without jitter they take 140. README's advice is now corrected, but NOTES.md's third question still says "up to `N` ms more". Should the two commands count these?
- **Jitter alone can jam a scripted call,** since it keeps more in flight. At 200,000 kbps and 40 ms, with 24,000 bytes each way every millisecond and a `WAIT` before each, the call gets through with 0. With 1000 it's `jammed` before any packet arrives.
- **Voyages can't share a large terrain file by a symbolic link.** One that leads out of the folder is refused with exit status 2, and a message about package.stet that a planner can't act on.

### Also tried, with nothing found
- Jitter: 78,764 drawn packets at each of 1, 30, 999 and 1000, against 0, with twelve calls at once. The losses were the same, none was over `N` later, none crossed an outage, and repeats were identical. The draws showed no correlation over 32 packets or between the directions. Odd values of the option.
- Sight lines: 1,000 against a separate calculation, from 65° south to 85° north and across the date line. One differed, by 0.02°, which is within that calculation's step.
- Files: misnamed, missing and repeated columns, repeated rows, byte-order marks, CRLF, far dates, no satellites, odd no-data marks, and the pole.
- Commands: malformed and overlong lines, odd payloads, a refusal early in a 21 MB script, the voyage's last millisecond, and a stranger who asks for a taken side.
- Live: empty and largest datagrams, their fates replayed in a call, a restart while busy, and the relay pointed at itself.
- Size: with 66 satellites and a grid of 7,000 by 7,000, it listens after 10 s for a fortnight and 63 s for 100 days. A fortnight with one satellite at 3° takes 51 s. `OUTAGES`, `WINDOWS` and `DAILY` then answer within 0.1 s.
