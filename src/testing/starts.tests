// The papers that a scene can start from.
import time { days_between }
import ../account { signed_in }
import ../handovers { NewHandover }
import ../manuscripts
import ../people { invited }
import ../writing { Why }
import ./casts { id, Journal, play_with_margo }
import ./days { april, june, march, may, wait_days }
import ./steps { assign, record, send_for_review }

// ## The small journal's one paper
// Call these inside `play`.

// The first paper of any scene, which is the one that a step is about unless it's given another.
pub const tides: Str = "MS-0001"

// Ann submits "Tides" on 1 March.
pub fn submitted() -> Journal {
  ((ann, ann_id), (ed, ed_id)) = (invited("Ann"), invited("Ed", :editor))
  ((rae, rae_id), (sol, sol_id)) = (invited("Rae"), invited("Sol"))
  _ = ann.send(Server.manuscripts.submit("Tides", ""))
  Journal { office: signed_in("admin"), ann, ed, rae, sol, ann_id, ed_id, rae_id, sol_id }
}

// It goes to Ed on 3 March, and to Rae and Sol on 6 March, which is today.
pub fn in_review() -> Journal {
  cast = submitted()
  wait_days(2)
  record(cast.office, NewHandover { kind: :assigned, editor_id: cast.ed_id })
  wait_days(3)
  record(cast.ed, NewHandover { kind: :sent_for_review, reviewer_ids: [cast.rae_id, cast.sol_id] })
  cast
}

// It's 21 March. Rae reported on the 11th, which Ed wrote down on the 16th, and Sol still has it.
pub fn half_reviewed() -> Journal {
  cast = in_review()
  wait_days(10)
  late_report = NewHandover { kind: :reported, seat: 1, on: march(11) }
  record(cast.ed, late_report, Why { reason: :heard_later, note: "Rae wrote to me directly" })
  wait_days(5)
  cast
}

// ## Margo's journal on 1 June
// These take the place of `play`.

pub const annikas: Str = "MS-0001"
pub const boriss: Str = "MS-0002"
pub const chens: Str = "MS-0003"

// Annika's paper is Edwin's, and went to Raquel and Solomon on 3 May. Boris's is Florence's, and
// went to Raquel on 4 May. Chen's is Edwin's, and has gone to nobody.
pub fn with_three_papers(scene: fn()) {
  play_with_margo(() => {
    for name in ["Annika", "Boris", "Chen"] {
      _ = invited(name).0.send(Server.manuscripts.submit("{name}'s paper", ""))
    }

    for name in ["Raquel", "Solomon", "Timur"] { _ = invited(name) }
    for name in ["Edwin", "Florence"] { _ = invited(name, :editor) }
    wait_days(4)
    for (number, editor) in [(annikas, "edwin"), (boriss, "florence"), (chens, "edwin")] {
      assign(number, editor)
    }

    wait_days(days_between(march(5), may(3)))
    send_for_review(signed_in("edwin"), annikas, ["raquel", "solomon"])
    wait_days(1)
    send_for_review(signed_in("florence"), boriss, ["raquel"])
    wait_days(days_between(may(4), june(1)))
    scene()
  })
}

// Annika's slip has ten lines, through a round of reviews and back to Edwin. Boris's paper has gone
// from Edwin to Florence.
pub fn on_the_first_of_june(scene: fn()) {
  play_with_margo(() => {
    for name in ["Annika", "Boris", "Raquel", "Solomon", "Timur"] { _ = invited(name) }
    for name in ["Edwin", "Florence"] { _ = invited(name, :editor) }
    _ = signed_in("annika").send(Server.manuscripts.submit("Tides", ""))
    boris = signed_in("boris").send(Server.manuscripts.submit("Dunes", ""))

    to_edwin = NewHandover { kind: :assigned, editor_id: id("edwin") }
    reviewer_ids: List<Text> = [id("raquel"), id("solomon")]
    var today = march(1)
    for (day, writer, number, new) in [
      (march(5), "admin", tides, to_edwin),
      (march(5), "admin", boris[..], to_edwin),
      (march(10), "edwin", tides, NewHandover { kind: :sent_for_review, reviewer_ids }),
      (march(20), "admin", boris[..], NewHandover { ..to_edwin, editor_id: id("florence") }),
      (march(30), "raquel", tides, NewHandover { kind: :reported }),
      (april(9), "solomon", tides, NewHandover { kind: :reported }),
      (april(12), "edwin", tides, NewHandover { kind: :decided, decision: :minor_revision }),
      (april(14), "admin", tides, NewHandover { kind: :letter_sent, decision: :minor_revision }),
      (may(20), "annika", tides, NewHandover { kind: :resubmitted }),
      (may(24), "admin", tides, to_edwin),
    ] {
      wait_days(days_between(today, day))
      today = day
      record(signed_in(writer), new, number: number)
    }

    wait_days(days_between(today, june(1)))
    scene()
  })
}
