// Starts the real main on a simulated network and clock, for the scenes in this folder.
import server/scenarios
import ../main
import ./voyages { Folder }

// Without `autostart`, the scene starts the relay itself, and the voyage is in the folder "trip".
pub fn with_relay(
  folder: Folder = voyages.sample,
  flags: [Str] = [],
  autostart: Bool = true,
  scene: fn(),
) {
  scenarios.run(
    main.main,
    autostart: autostart,
    settings: ["--voyage", "trip", "--listen", "127.0.0.1:8090"] + flags,
    files: [
      ("trip/route.csv", folder.route),
      ("trip/satellites.csv", folder.satellites),
      ("trip/ship.json", folder.ship),
      ("trip/terrain.asc", folder.terrain),
    ],
    scene,
  )
}
