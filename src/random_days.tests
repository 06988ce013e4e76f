// Six people write on one slip at random for some days, mostly what they're offered, while its
// editor changes. The rules are then read off what each of them is sent, with no help from the
// server's own code.
import calls { ExportCall, Seen }
import time
import server/scenarios { TestClient }
import ../share/custody { Decision }
import ../share/kinds { Kind }
import ../share/words
import ./corrections { Correction }
import ./draft { NewLine, Touch }
import ./draft_sheet { DraftSheet }
import ./handovers { NewHandover }
import ./history { HistoryEntry }
import ./main { play }
import ./manuscripts { Heading }
import ./people { invited }
import ./register
import ./sheet { Sheet }
import ./summary { Summary }
import ./writing { Why }
import ./directory
import ./testing/days { march, wait_days }
import ./testing/starts { in_review, tides }
import ./testing/steps { listing, preview, record, refusal, saving, sheet_of }
import ./testing/touches { adding }

// Rae is an editor too, so Ed, Flo and she can each be named as its editor or as a reviewer.
type Who = office | ann | ed | flo | rae | sol
type Deed = record | record_late | correct | strike | retitle | wait
type DaysAgo = Int where 0 <= it <= 6

data Attempt { who: Who, deed: Deed, choice: u8, days_ago: DaysAgo, named: Who, decision: Decision }
data Person { client: TestClient, id: Text }

// Ed had it from 3 March, and Flo since the 8th. It's the 10th.
fn set_up() -> List<Person> {
  (cast, (flo, flo_id)) = (in_review(), invited("Flo", :editor))
  cast.office.send(Server.people.set_role(cast.rae_id, :editor))
  wait_days(2)
  record(cast.office, NewHandover { kind: :assigned, editor_id: flo_id })
  wait_days(2)
  [
    Person { client: cast.office, id: "" },
    Person { client: cast.ann, id: cast.ann_id },
    Person { client: cast.ed, id: cast.ed_id },
    Person { client: flo, id: flo_id },
    Person { client: cast.rae, id: cast.rae_id },
    Person { client: cast.sol, id: cast.sol_id },
  ]
}

fn everyones_sheets(everyone: [Person], as_of: time.Date? = none) -> List<Sheet?> {
  everyone.map(person => {
    found = person.client.send(Server.register.slip(tides, as_of, false)) catch error {
      expect error.kind is :not_found
      return none
    }

    found.sheet
  })
}

fn call_for(attempt: Attempt, shown: Sheet, everyone: [Person]) -> ExportCall<()> {
  Attempt { deed, choice, days_ago, named, decision, .. } = attempt
  (seen, why) = (Seen.of(shown.summary.edition), Why { reason: :other, note: "Note {choice}" })
  (id, on) = (everyone[Int(named)].id, shown.day.plus_days(-days_ago) else shown.day)
  own_lines = shown.lines.filter(line => line.may_change)
  entry_number = pick(own_lines, choice)?.entry_number else 1
  match deed {
    :record | :record_late => {
      new = NewHandover {
        kind: pick(shown.offers.next.filter(kind => kind != :withdrawn), choice)
          else pick(shown.offers.late, choice)
          else :withdrawn,
        on: if deed is :record_late { on } else { none },
        editor_id: id,
        reviewer_ids: [id],
        seat: pick(shown.reviews, choice)?.seat,
        decision: shown.offers.decision else decision,
      }

      Server.handovers.record(seen, new, why)
    }
    :correct => {
      editor_id: Text? = if named is :ed | :flo | :rae { id } else { none }
      Server.corrections.correct(seen, entry_number, Correction { on, editor_id, decision }, why)
    }
    :strike => Server.corrections.strike(seen, entry_number, why)
    :retitle | :wait => {
      heading = Heading { title: "Tides {choice}", author_ids: [everyone[Int(Who.ann)].id] }
      Server.manuscripts.amend(seen, heading, why)
    }
  }
}

fn pick<T: Copy>(items: [T], choice: u8) -> T? {
  if items.is_empty() { none } else { items[Int(choice) % items.size] }
}

// ## The rules

// Rule 2: all that they could read is still there, and a line that has gone is quoted and marked.
fn check_history(before: Sheet, after: Sheet) {
  for index, entry in before.history {
    expect HistoryEntry { ..after.history[index], replaced_by: entry.replaced_by } == entry
  }

  for line in before.lines {
    entry = after.history[line.entry_number - 1]
    says = entry.says else ""
    expect says.starts_with(line.kind.label) and says.contains(line.detail)
    expect says.ends_with(words.date(line.on))
    stands = after.lines.any(other => other.entry_number == line.entry_number)
    expect stands == (entry.replaced_by is none)
    if entry.replaced_by is some(number) { expect after.history[number - 1].said == says }
  }
}

// Rules 6 and 11, and that its editor isn't its reviewer, from the names on the office's slip.
fn check_story(before: Sheet, after: Sheet) {
  var editor = Text(""), holders = Set<Text>()
  for line in after.lines {
    is_new = line.entry_number > before.history.size
    if is_new and after.history[line.entry_number - 1].capacity is :editor {
      expect line.by == editor
    }

    match line.kind {
      :assigned => editor = line.detail
      :sent_for_review => {
        expect line.detail != editor and line.detail != "Ann" and not holders.has(line.detail)
        holders.add(line.detail)
      }
      :reported | :declined | :recalled => {
        expect holders.has(line.detail)
        _ = holders.swap_remove(line.detail)
      }
      :decided | :withdrawn => holders = Set<Text>()
      else => {}
    }
  }
}

// Rule 15, from the office's slip. Whoever only reviews the paper is given just their own review.
fn check_figures(everyone: [Person], sheets: [Sheet?]) {
  offices = sheets[0] else panic("the office sees every slip")
  for reader in [Who.office, :ed, :flo, :rae] {
    sent = everyone[Int(reader)].client.send(Server.directory.workloads(false, ""))
    is_reviewer = sheets[Int(reader)]?.summary.capacity == :reviewer
    for who in [Who.ann, :ed, :flo, :rae, :sol] {
      latest = offices.lines.last_where(line => {
        line.kind is :decided | :withdrawn
          or (line.kind is not :assigned and line.detail.equals_no_case_ascii(who.name))
      })

      is_counted = latest?.kind == :sent_for_review and (who == reader or not is_reviewer)
      theirs = sent.first_where(it => it.id == everyone[Int(who)].id)
      expect theirs?.out == if is_counted { 1 } else { 0 }
    }
  }
}

// Someone whose part has changed sees another slip, so there's nothing to compare.
fn pairs(before: [Sheet?], after: [Sheet?]) -> List<(Sheet, Sheet)> {
  var same_part = List<(Sheet, Sheet)>()
  for index, sheet in before {
    (some(earlier), some(later)) = (sheet, after[index]) else continue
    if earlier.summary.capacity == later.summary.capacity { same_part.push((earlier, later)) }
  }

  same_part
}

// What each person was sent before and after a write. The office is first.
fn check_write(before: [Sheet?], after: [Sheet?]) {
  (some(was), some(now)) = (before[0], after[0]) else panic("the office sees every slip")
  check_story(was, now)
  for (earlier, later) in pairs(before, after) {
    check_history(earlier, later)

    // Rules 7 and 10: their edition changes if what they see does, and never otherwise.
    unstamped = Sheet {
      ..later,
      summary: Summary { ..later.summary, edition: earlier.summary.edition },
    }

    expect (later.summary.edition == earlier.summary.edition) == (unstamped == earlier)
  }
}

test "whatever is written, everyone's history, edition and past stay true" (attempts: [Attempt; 40])
    with scenarios {
  set_time_limit(5m)
  play(() => {
    everyone = set_up()
    var sheets = everyones_sheets(everyone), evenings = List<(time.Date, List<Sheet?>)>()
    for attempt in attempts {
      before = copy sheets
      offices = before[0] else panic("the office sees every slip")

      // A session lasts only a month.
      if attempt.deed is :wait and evenings.size < 15 {
        wait_days(1)
        evenings.push((offices.day, everyones_sheets(everyone, offices.day)))
        sheets = everyones_sheets(everyone)
        continue
      }

      writer = if before[Int(attempt.who)] is none { 0 } else { Int(attempt.who) }
      call = call_for(attempt, before[writer] else offices, everyone)
      status = everyone[writer].client.post_call(call).status()
      sheets = everyones_sheets(everyone)
      expect status is 200 | 400 | 403 and (status == 200) == (sheets != before)

      check_write(before, sheets)
      if status == 200 {
        check_figures(everyone, sheets)
        expect refusal(everyone[writer].client, call).starts_with("This slip has changed")
        expect sheet_of(everyone[0].client) == sheets[0]
      }
    }

    // Rule 8: what the office prints for the author says no more than her own slip.
    for_author = everyone[0].client.send(Server.register.slip(tides, none, true)).sheet
    anns = sheet_of(everyone[Int(Who.ann)].client)
    expect for_author?.history == anns.history.map(entry => HistoryEntry { ..entry, note: none })
    expect for_author?.reviews == anns.reviews and for_author?.summary.reviewers == ""

    // Rule 5.
    for (day, evening) in evenings {
      for (then, now) in pairs(evening, everyones_sheets(everyone, day)) { expect now == then }
    }
  })
}

// ## Listing authors

fn gives_a_part(shown: Sheet, who: Who) -> Bool {
  shown.lines.any(line => {
    line.kind is :assigned | :sent_for_review and line.detail.equals_no_case_ascii(who.name)
  })
}

// Rules 8 and 9. The office does all the writing, so that many lines are corrected or struck out.
test "someone can be listed just when no line gives them a part, and is then only an author" (
  attempts: [Attempt; 30],
) with scenarios {
  set_time_limit(5m)
  play(() => {
    everyone = set_up()
    office = everyone[0].client
    var authors: List<Who> = [:ann]
    for attempt in attempts {
      (shown, named) = (sheet_of(office), attempt.named)
      if attempt.deed is not :retitle | :wait {
        _ = office.post_call(call_for(attempt, shown, everyone))
      } else if named != :office and not authors.has(named) {
        author_ids = (authors + [named]).map(who => copy everyone[Int(who)].id)
        status = office.post_call(listing(office, author_ids)).status()
        expect status == if gives_a_part(shown, named) { 400 } else { 200 }
        if status == 200 { authors.push(named) }
      }

      offices = sheet_of(office)
      expect not authors.any(who => gives_a_part(offices, who))
    }

    for day in [6, 8, 10] {
      sheets = everyones_sheets(everyone, march(day))
      expect authors.all(who => sheets[Int(who)] == sheets[Int(Who.ann)])
    }
  })
}

// ## Sets

type Tool = add | correct | strike | up | down
data Gesture { tool: Tool, choice: u8, days_ago: DaysAgo, named: Who, decision: Decision }
data Sitting { is_editor: Bool, gestures: [Gesture; 10] }

// It may be of a line that isn't theirs, or name someone who can't be named.
fn touch_for(
  gesture: Gesture,
  turn: Int,
  shown: DraftSheet,
  today: time.Date,
  everyone: [Person],
) -> Touch {
  Gesture { tool, choice, days_ago, named, decision } = gesture
  (id, on) = (everyone[Int(named)].id, today.plus_days(-days_ago) else today)
  line = pick(shown.lines, choice) else panic("it has its submission")
  match (tool, line.above, line.below) {
    (:up, some(other), _) | (:down, some(other), none) => Touch {
      line: line.id,
      act: :move_above(other),
    }
    (:up | :down, _, some(other)) => Touch { line: line.id, act: :move_below(other) }
    (:strike, _, _) => Touch { line: line.id, act: :strike }
    (:correct, _, _) => Touch {
      line: line.id,
      act: :correct(Correction { on, editor_id: id, decision }),
    }
    else => {
      kind = pick(Kind.all.filter(it => it != :submitted), choice) else never
      adding(turn, NewLine { kind, on, editor_id: id, reviewer_id: id, decision })
    }
  }
}

// Rule 14: the slip has the draft's lines, desk and days, and an entry for each marked line.
fn check_set(shown: DraftSheet, before: Sheet, after: Sheet) {
  standing = shown.lines.filter(line => line.mark != :struck)
  expect after.lines.map(line => (line.kind, line.on, copy line.detail))
    == standing.map(line => (line.kind, line.on, copy line.detail))
  expect shown.outcome is :fits(position, charged)
    and (after.summary.position, after.summary.charged) == (position, some(charged))

  added = after.history[before.history.size..]
  expect added.size == shown.change_count == shown.lines.count(line => line.mark is not none)
  expect added.all(entry => entry.set == before.history.size + 1 and entry.note == "By Rae")
  for index, line in standing {
    expect (line.mark is none) == (line.id == :entry(after.lines[index].entry_number))
  }
}

test "a set is saved just when its draft fits, and is what the draft showed" (
  sittings: [Sitting; 4],
) with scenarios {
  set_time_limit(5m)
  play(() => {
    everyone = set_up()
    var evenings = List<(time.Date, List<Sheet?>)>()
    for sitting in sittings {
      before = everyones_sheets(everyone)
      offices = before[0] else panic("the office sees every slip")
      editor = before.find_where(it => it?.summary.capacity == :editor)
      writer = everyone[if sitting.is_editor { editor else 0 } else { 0 }].client
      why = Why { reason: :other, note: "By Rae" }

      // A touch that doesn't fit is given one more to put it right, and then they're taken back.
      var touches = List<Touch>(), fitting = List<Touch>(), shown = preview(writer, [])
      for turn, gesture in sitting.gestures {
        touches.push(touch_for(gesture, turn, shown, offices.day, everyone))
        shown = preview(writer, touches)
        if shown.outcome is not :refused(_, reason) {
          fitting = touches
          continue
        }

        expect refusal(writer, saving(writer, touches, why)).ends_with(reason)
        if touches.size > fitting.size + 1 {
          (touches, shown) = (fitting, preview(writer, fitting))
        }
      }

      expect everyones_sheets(everyone) == before
      shown = preview(writer, fitting)
      if shown.change_count > 0 {
        writer.send(saving(writer, fitting, why))
        check_set(shown, offices, sheet_of(writer))
        after = everyones_sheets(everyone)
        check_write(before, after)
        check_figures(everyone, after)
      }

      wait_days(1)
      evenings.push((offices.day, everyones_sheets(everyone, offices.day)))
    }

    // Rules 8 and 10.
    for sheet in everyones_sheets(everyone).filter_map(it => it) {
      if sheet.summary.capacity is :office | :editor { continue }
      expect sheet.history.all(entry => entry.note is none)
      if sheet.summary.capacity is :reviewer {
        expect sheet.history.all(entry => entry.set is none)
      }
    }

    // Rule 14.
    for (day, evening) in evenings {
      for (then, now) in pairs(evening, everyones_sheets(everyone, day)) { expect now == then }
    }
  })
}
