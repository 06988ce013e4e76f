// Scenes run the real main on a simulated network, disk and clock.
import server/scenarios
import ./account { signed_in }
import ./journal { march, sheet_of }
import ./manuscripts

// Starts the server and runs a scene. It begins on Monday 1 March 2027.
pub fn play(scene: fn()) { play_with([], scene) }

fn play_with(more_settings: [Str], scene: fn()) {
  settings: List<Str> = [
    "ADMIN_EMAIL=admin@example.com",
    "ADMIN_PASSWORD=a-password",
    "SMTP={scenarios.mail_relay_address("smtp")}",
    "MAIL_FROM=app@example.com",
    "SITE_URL=https://app.example",
  ]

  scenarios.run(main, settings: settings + more_settings, scene)
}

test "entries have the day in the journal's time zone, and the name that it gave its office"
    with scenarios {
  play_with(["TZ=HST10", "ADMIN_NAME=Margaret"], () => {
    office = signed_in("admin")
    _ = office.send(Server.manuscripts.submit("Tides", ""))
    entry = sheet_of(office).history[0]
    expect entry.by == "Margaret" and entry.written_on == march(1).plus_days(-1)
  })
}
