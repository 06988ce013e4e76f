// Changes that outdate a slip without adding an entry that its reader can see.
import server/scenarios
import ./account { signed_in }
import ./handovers { NewHandover }
import ./main { play }
import ./manuscripts { Heading }
import ./people { invited }
import ./samples
import ./writing { Why }
import ./testing/days { march, wait_days }
import ./testing/starts { in_review }
import ./testing/steps { correcting, record, recording, refusal, seen_by }

with scenarios

const outdated: Str = "This slip has changed since you saw it"

test "a reviewer's slip is outdated when the day that their review ended is corrected" {
  play(() => {
    cast = in_review()
    wait_days(9)
    record(cast.ed, NewHandover { kind: :decided, decision: :accept })
    late_report = NewHandover { kind: :reported, on: march(8) }
    reporting = recording(cast.rae, late_report, Why { reason: :not_written })
    cast.ed.send(correcting(cast.ed, 5, march(12)))
    expect refusal(cast.rae, reporting).starts_with(outdated)
    record(cast.rae, late_report, Why { reason: :not_written })
  })
}

test "a new title outdates a reviewer's slip, but a new author, whom they can't see, doesn't" {
  play(() => {
    (cast, (_, bo_id)) = (in_review(), invited("Bo"))
    title = each("Waves", "Tides")
    declining = recording(cast.rae, NewHandover { kind: :declined })
    heading = Heading { title, author_ids: [cast.ann_id, bo_id] }
    cast.office.send(Server.manuscripts.amend(seen_by(cast.office), heading, Why {
      reason: :authors_request,
    }))

    answer = refusal(cast.rae, declining)
    expect if title == "Waves" { answer.starts_with(outdated) } else { answer == "" }
  })
}

test "a sample's slip is outdated once the samples have been loaded afresh, and a real one isn't" {
  play(() => {
    (cast, office) = (in_review(), signed_in("admin"))
    office.send(Server.samples.load())
    withdrawal = NewHandover { kind: :withdrawn }
    of_sample = Server.handovers.record(seen_by(office, "SAMPLE-11"), withdrawal, Why {})
    of_real = recording(cast.ann, withdrawal)
    wait_days(3)
    office.send(Server.samples.clear())
    office.send(Server.samples.load())
    expect refusal(office, of_sample).starts_with(outdated) and refusal(cast.ann, of_real) == ""
  })
}
