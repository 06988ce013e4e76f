// Scenes run the real main on a simulated network, disk and clock.
import server/scenarios { move_clock, wait }
import ./account { signed_in }
import ./handovers { NewHandover }
import ./manuscripts
import ./register
import ./testing/days { march, wait_days }
import ./testing/starts { submitted, tides }
import ./testing/steps { record, refusal, sheet_of, striking }

// Starts the server and runs a scene. It begins on Monday 1 March 2027.
pub fn play(scene: fn()) { play_with([], scene) }

pub fn play_with(more_settings: [Str], scene: fn()) {
  settings: List<Str> = [
    "ADMIN_EMAIL=admin@example.com",
    "ADMIN_PASSWORD=a-password",
    "SMTP={scenarios.mail_relay_address("smtp")}",
    "MAIL_FROM=app@example.com",
    "SITE_URL=https://app.example",
  ]

  scenarios.run(main, settings: settings + more_settings, scene)
}

test "entries have the day in the journal's time zone, and the name that it gave its office"
    with scenarios {
  play_with(["TZ=HST10", "ADMIN_NAME=Margaret"], () => {
    office = signed_in("admin")
    _ = office.send(Server.manuscripts.submit("Tides", ""))
    entry = sheet_of(office).history[0]
    expect entry.by == "Margaret" and entry.written_on == march(1).plus_days(-1)
  })
}

test "a day is closed at the journal's midnight, and reads the same from then on" with scenarios {
  play_with(["TZ=JST-9"], () => {
    cast = submitted()  // It's 18:00 there.
    wait(5h + 50m)
    record(cast.office, NewHandover { kind: :sent_back })
    wait(20m)
    on_the_1st = Server.register.slip(tides, march(1), false)
    before = cast.ann.send(on_the_1st)
    record(cast.ann, NewHandover { kind: :resubmitted })
    expect sheet_of(cast.ann).history.map(entry => entry.written_on.day) == [1, 1, 2]
    expect cast.ann.send(on_the_1st) == before and before.sheet?.history.size == 2
  })
}

test "a clock that's set back can't date an entry before the one above it" with scenarios {
  play(() => {
    cast = submitted()
    wait_days(2)
    record(cast.office, NewHandover { kind: :sent_back })
    move_clock(-24h)
    call = striking(cast.office, 2)
    expect refusal(cast.office, call).starts_with("The server's clock is behind")
    wait_days(1)
    cast.office.send(call)
  })
}
