// A voyage that's small enough to work out by hand. For 100 seconds, the ship sails north from
// the equator at 0.0001° a second, which is 11 m.
pub const route_csv = """
  time,latitude,longitude,heading
  2027-06-14T08:00:00Z,0,0,
  2027-06-14T08:01:40Z,0.01,0,
  """
