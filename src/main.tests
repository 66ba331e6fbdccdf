// Scenes run the real main on a simulated network, disk and clock. helpers.tests sets up a site.
import server/scenarios
import ./account { joined }  // so that stet eval has it

// Starts the server and runs a scene.
pub fn play(scene: fn()) { scenarios.run(main, settings: usual_settings(), scene) }

fn usual_settings() -> List<Text> {
  [
    "ADMIN_EMAIL=admin@example.com",
    "ADMIN_PASSWORD=a-password",
    "SMTP={scenarios.mail_relay_address("smtp")}",
    "MAIL_FROM=app@example.com",
    "SITE_URL=https://app.example",
  ]
}

// Runs a scene on the data that `earlier_release` saves. The scene has to start the server.
pub fn play_after(earlier_release: concurrent fn(), scene: fn()) {
  scenarios.run(
    main,
    autostart: false,
    settings: usual_settings(),
    other_programs: _ => {
      earlier_release()
      0
    },
    () => {
      expect scenarios.run_command("", program: "earlier-release").exit_code == 0
      scene()
    },
  )
}
