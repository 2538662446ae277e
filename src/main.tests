// Scenes run the real main on a simulated network, disk and clock.
import server/scenarios

// Starts the server and runs a scene.
pub fn play(autostart: Bool = true, scene: fn()) {
  settings: [Str] = [
    "ADMIN_EMAIL=manager@example.com",
    "ADMIN_PASSWORD=a-password",
    "SMTP={scenarios.mail_relay_address("smtp")}",
    "MAIL_FROM=app@example.com",
    "SITE_URL=https://app.example",
  ]

  scenarios.run(main, autostart: autostart, settings: settings, scene)
}

// Kills the server, and starts it again on the same data.
pub fn restart() {
  scenarios.kill()
  scenarios.start([])
}
