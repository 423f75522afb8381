time,satellite,azimuth,elevation,kbps,delay_ms
2027-06-14T08:00:00Z,polar-1,170,12,704,40
2027-06-14T08:05:00Z,polar-1,150,28,704,40
2027-06-14T08:10:00Z,polar-1,110,38,704,40
2027-06-14T08:15:00Z,polar-1,70,24,704,40
2027-06-14T08:20:00Z,polar-1,50,8,704,40
2027-06-14T08:18:00Z,polar-2,255,9,704,40
2027-06-14T08:23:00Z,polar-2,240,24,704,40
2027-06-14T08:28:00Z,polar-2,225,36,704,40
2027-06-14T08:33:00Z,polar-2,190,30,704,40
2027-06-14T08:38:00Z,polar-2,165,16,704,40
2027-06-14T08:43:00Z,polar-2,150,6,704,40
2027-06-14T08:46:00Z,polar-3,300,8,704,40
2027-06-14T08:51:00Z,polar-3,290,30,704,40
2027-06-14T08:56:00Z,polar-3,230,62,704,40
2027-06-14T09:01:00Z,polar-3,150,35,704,40
