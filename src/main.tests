// Helpers that run the real main on a simulated network, disk and clock.
import server/scenarios
import ./desk { sample_play }  // so that stet eval has it
import ./users { joined }      // and this

// Starts the server and runs a test's steps.
pub fn play(steps: fn()) { play_with([], steps) }

// `files` are on the server's disk before it starts.
pub fn play_with(files: [(Str, [u8])], steps: fn()) {
  settings: [Str] = [
    "ADMIN_EMAIL=admin@example.com",
    "ADMIN_PASSWORD=a-password",
    "SMTP={scenarios.mail_relay_address("smtp")}",
    "MAIL_FROM=app@example.com",
    "SITE_URL=https://app.example",
  ]

  scenarios.run(main, settings: settings, files: files, steps)
}
