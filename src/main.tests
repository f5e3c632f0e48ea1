// Scenes run the real main on a simulated network, disk and clock.
import server/scenarios
import ./helpers/users { joined }                      // so that stet eval has it
import ./helpers/village { indexed_village, village }  // likewise

// Starts the server and runs a scene.
pub fn play(scene: fn()) { run_scene([], autostart: true, scene) }

// The disk begins with these files, and the scene starts the server itself.
pub fn play_on(files: [(Str, [u8])], scene: fn()) { run_scene(files, autostart: false, scene) }

// Put any settings that the server needs here, as in "LIMIT=5".
fn run_scene(files: [(Str, [u8])], autostart: Bool = true, scene: fn()) {
  settings: [Str] = [
    "ADMIN_EMAIL=admin@example.com",
    "ADMIN_PASSWORD=a-password",
    "SMTP={scenarios.mail_relay_address("smtp")}",
    "MAIL_FROM=app@example.com",
    "SITE_URL=https://app.example",
  ]

  scenarios.run(main, autostart: autostart, settings: settings, files: files, scene)
}
