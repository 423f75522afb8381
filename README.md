# fjordlink
A relay that gives two callers the connection that a ship would have along its planned route.
