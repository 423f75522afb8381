time,latitude,longitude,heading
2027-06-14T08:00:00Z,78.002,15.2,
2027-06-14T08:15:00Z,78.05,15.2,
2027-06-14T08:35:00Z,78.08,15.5,
2027-06-14T08:50:00Z,78.13,15.5,10
2027-06-14T09:00:00Z,78.13,15.5,
