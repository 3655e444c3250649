// Scenes run the real main on a simulated network, disk and clock.
import server/scenarios
import ./helpers/accounts { joined }  // so that stet eval has it

// Starts a new server and runs a scene.
pub fn play(scene: fn()) { play_with(scene) }

// `admin` is ADMIN_EMAIL, and `saved` is an embedded data folder for the server to start from.
pub fn play_with(admin: Str = "master@example.com", saved: [(Str, [u8])] = [], scene: fn()) {
  settings: [Str] = [
    "ADMIN_EMAIL={admin}",
    "ADMIN_PASSWORD=a-password",
    "SMTP={scenarios.mail_relay_address("smtp")}",
    "MAIL_FROM=app@example.com",
    "SITE_URL=https://app.example",
  ]

  paths = saved.map(((name, _)) => Text("data/{name}"))
  files = List.filled_by(saved.size, i => (paths[i][..], saved[i].1))
  scenarios.run(main, settings: settings, files: files, scene)
}
