// Starts the real main on a simulated network and clock, for the scenes in this folder.
import net
import sim
import server/scenarios
import ../main
import ./voyages { Folder }

// Without `autostart`, the scene starts the relay itself, and the voyage is in the folder "trip".
pub fn with_relay(
  folder: Folder = voyages.sample,
  flags: [Str] = [],
  autostart: Bool = true,
  scene: fn(),
) {
  scenarios.run(
    main.main,
    autostart: autostart,
    settings: ["--voyage", "trip", "--listen", "127.0.0.1:8090"] + flags,
    files: [
      ("trip/route.csv", folder.route),
      ("trip/satellites.csv", folder.satellites),
      ("trip/ship.json", folder.ship),
      ("trip/terrain.asc", folder.terrain),
    ],
    scene,
  )
}

// The scene is given so many UDP sockets on the ship, and the one on shore.
pub fn with_live_relay(
  folder: Folder = voyages.example,
  from_ms: Int = 300_000,
  sockets: Size = 1,
  flags: [Str] = [],
  scene: fn([net.Socket], net.Socket),
) {
  ends: [Str] = ["--live-listen", "127.0.0.1:8091", "--live-shore", "127.0.0.1:9000"]
  from = "{from_ms}"
  with_relay(folder, ends + ["--live-from", from] + flags, () => {
    sim.set_max_delay(0ms)
    ships = List.filled_by(sockets, _ => {
      :ok(socket) = Udp.connect("127.0.0.1", 8091) else panic("no route to the relay")
      socket
    })

    scene(ships, net.listen_udp("127.0.0.1", 9000))
  })
}

// Returns the warnings that the relay has written to standard error since it was started.
pub fn warnings() -> List<Text> {
  scenarios.Checkpoint {}.log_lines().filter(line => line.contains("warning"))
}
