// Scenes run the real main on a simulated network, disk and clock. helpers/ has what they share,
// and lenses.tests has examples.
import server/scenarios
import ./helpers/accounts { joined, signed_in, technician }           // so that stet eval has them
import ./helpers/scenery { open_held_shelf, open_house, open_shelf }  // so that stet eval has them

// `stet eval src/main.stet` starts each line with this, so it can't take more than the scene.
pub fn play(scene: fn()) { play_in_zone("UTC0", scene) }

// Starts the server and runs a scene. Put any settings that the server needs here, as in "LIMIT=5".
pub fn play_in_zone(zone: Str, scene: fn()) {
  settings: [Str] = [
    "ADMIN_EMAIL=admin@example.com",
    "ADMIN_PASSWORD=a-password",
    "SMTP={scenarios.mail_relay_address("smtp")}",
    "MAIL_FROM=app@example.com",
    "SITE_URL=https://app.example",
    "TZ={zone}",
  ]

  scenarios.run(main, settings: settings, scene)
}
