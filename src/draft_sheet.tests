import server/scenarios
import ./draft { NewLine }
import ./main { play }
import ./people { invited }
import ./register
import ./testing/days { march }
import ./testing/starts { half_reviewed }
import ./testing/steps { preview, sheet_of }
import ./testing/touches { adding, moving_above, redating, striking_out }

with scenarios

fn moves(shown: DraftSheet) -> List<(Bool, Bool)> {
  shown.lines.map(line => (line.above is not none, line.below is not none))
}

test "a line can be moved only within its day, past lines that stand, and by whoever may change it" {
  play(() => {
    cast = half_reviewed()
    neither = (false, false)
    up = (true, false)
    down = (false, true)
    expect moves(preview(cast.office, [redating(2, march(1))]))
      == [neither, neither, down, up, neither]

    touches: List<Touch> = [redating(5, march(6)), redating(4, march(9)), striking_out(4)]
    shown = preview(cast.ed, touches)
    expect moves(shown) == [neither, neither, down, neither, up]
    expect shown.lines[4].above == :entry(3) and shown.lines[3].on == march(6)
    expect shown.lines.map(line => line.may_change) == [false, false, true, true, true]
  })
}

test "a draft names a reviewer who is new in it, and leaves no trace" {
  play(() => {
    (cast, (tam, tam_id)) = (half_reviewed(), invited("Tam"))
    before = sheet_of(cast.office)
    to_tam = adding(1, NewLine { kind: :sent_for_review, on: march(4), reviewer_id: tam_id })
    shown = preview(cast.office, [to_tam, moving_above(4, 3), redating(5, march(12))])
    expect shown.lines.map(line => line.mark) == [none, none, :added, :moved, none, :corrected]
    expect shown.lines[5].corrected_from == "Report returned: Rae, 11 Mar 2027"
    expect shown.reviewers.map(it => copy it.name) == ["Rae", "Sol", "Tam"]
    expect shown.outcome is :fits(position, charged)
      and (position.holder, position.since) == ("Tam and Sol", march(4))
      and charged == Days { office: 2, editor: 1, reviewers: 17 }
    expect shown.charged_today == before.summary.charged and shown.change_count == 3
    expect sheet_of(cast.office) == before and tam.send(Server.register.list(none)).rows.is_empty()
  })
}
