// Scenes run the real main on a simulated network, disk and clock. counts.tests has examples.
import server/scenarios
import ./account { joined, signed_in }  // for `stet eval src/main.stet`, as in `joined("ann")`
import ./cast { Cast }                  // for the same, as in `Cast().grow()`

// Starts the server and runs a scene. `stet eval` only finds this if a scene is all that it takes.
pub fn play(scene: fn()) { play_from([], scene) }

// The same, on a disk that has these files. Put any settings that the server needs here.
pub fn play_from(files: [(Str, [u8])], scene: fn()) {
  settings: [Str] = [
    "ADMIN_EMAIL=admin@example.com",
    "ADMIN_PASSWORD=a-password",
    "SMTP={scenarios.mail_relay_address("smtp")}",
    "MAIL_FROM=app@example.com",
    "SITE_URL=https://app.example",
  ]

  scenarios.run(main, settings: settings, files: files, scene)
}
