// These tests break each rule in `State.rules` on purpose. The mutations never do, so nothing else
// would notice if a rule were weakened or removed.
import ./handover { Step }
import ./slip { Change, Details, Entry, Party }
import ./testing/days { day }
import ./testing/slips { at, slip_with }

// Ann's paper has Ed as its editor, and is out with Rae and Sol. Mo is the managing editor.
fn in_review() -> Slip {
  slip_with([(1, :assigned("ed")), (2, :sent_for_review(1)), (2, :sent_for_review(2))])
}

// Returns the rule that's broken if someone makes this edit on day 10, or "" if none is.
fn broken_by(user_id: Str, make_edit: fn(edit State)) -> Text {
  broken_on(in_review(), user_id, make_edit)
}

fn broken_on(saved: Slip, user_id: Str, make_edit: fn(edit State)) -> Text {
  var before = State {}
  put(edit before, saved)
  put_reviewers(edit before, ["rae", "sol"])
  before.notes.put(("1", 1), Private(journal, Text("Ed asked for it")))
  broken_from(before, user_id, make_edit)
}

fn broken_from(before: State, user_id: Str, make_edit: fn(edit State)) -> Text {
  role: Role = match user_id {
    "mo" => :managing_editor
    "ed" | "flo" | "rae" => :editor
    else => :member
  }

  var after = copy before, tx = saved_state.fake_tx(user_id, day(10).start_of_day(), role.rank)
  make_edit(edit after)
  saved_state.run_rules(before, after, edit tx)
  if tx.broken_rule is some(broken) { "{broken.text()}" } else { "" }
}

fn put(edit current: State, saved: Slip, number: Str = "1") {
  current.slips.put(number, Private(journal, saved))
}

fn put_reviewers(edit current: State, take ids: List<Text>) {
  current.reviewers.put("1", Private(journal, ids))
}

fn written(by: Party, change: Change, on: Int = 10) -> Entry {
  Entry { change, by, written_on: day(on), reason: :other }
}

fn broken_by_adding(user_id: Str, saved: Slip, entry: Entry) -> Text {
  var longer = copy saved
  longer.entries.push(entry)
  broken_on(saved, user_id, current => put(edit current, longer))
}

fn broken_by_entry(user_id: Str, by: Party, change: Change, written_on: Int = 10) -> Text {
  broken_by_adding(user_id, in_review(), written(by, change, written_on))
}

fn next(step: Step) -> Change { :recorded(at(5, step), 4) }

test "only the office can set someone else's name" {
  expect broken_by(each("ann", "mo"), current => current.names.put("ann", "Ann")) == ""
  expect broken_by("ed", current => current.names.put("ann", "Ann")).contains("else's name")
}

test "not even the office can change or remove what's been written" {
  var rewritten = in_review()
  match each(0..4) {
    0 => rewritten.entries[1].by = :office("flo")
    1 => rewritten.entries.truncate(3)
    2 => rewritten.first_details.title = "Waves"
    else => rewritten.is_sample = true
  }

  expect broken_by("mo", current => put(edit current, rewritten)).contains("an entry is never")
  expect broken_by("mo", current => current.slips.remove("1")).contains("an entry is never")
  expect broken_by("mo", current => current.notes.remove(("1", 1))).contains("a note is never")
  expect broken_by("mo", current => put_reviewers(edit current, ["sol", "rae"])).contains("number")
}

test "people write only their own entries, in their own name" {
  expect broken_by_entry("rae", :reviewer(1), next(:reported(1))) == ""
  expect broken_by_entry("ed", :editor("ed"), next(:reported(1))) == ""
  expect broken_by_entry("ann", :author("ann"), next(:withdrawn)) == ""
  expect broken_by_entry("mo", :office("mo"), :struck(3)) == ""

  for refusal in [
    broken_by_entry("rae", :reviewer(1), next(:reported(2))),
    broken_by_entry("rae", :reviewer(2), next(:reported(2))),
    broken_by_entry("mo", :reviewer(1), next(:reported(1))),
    broken_by_entry("flo", :editor("flo"), next(:decided(:accept))),
    broken_by_entry("ann", :author("ann"), next(:decided(:accept))),
    broken_by_entry("ed", :editor("ed"), :struck(3)),
    broken_by_entry("ann", :author("ann"), :corrected(0, at(-9, :submitted), 0)),
    broken_by_entry("ed", :editor("ed"), :amended(Details { title: "Waves", author_ids: ["ann"] })),
  ] {
    expect refusal.contains("their own entries")
  }
}

test "only the office can open a slip for someone else, or a sample" {
  var opened = slip_with([])
  opened.entries = [
    Entry { change: :recorded(at(10, :submitted), 0), by: :author("bo"), written_on: day(10) },
  ]
  expect broken_by("bo", current => put(edit current, opened, "2")).contains("their own entries")
  opened.first_details.author_ids = ["bo"]
  expect broken_by("bo", current => put(edit current, opened, "2")) == ""
  opened.is_sample = true
  expect broken_by("bo", current => put(edit current, opened, "2")).contains("their own entries")
}

// Bo has already submitted this many papers on day 10.
fn broken_after_submitting(count: Int, make_edit: fn(edit State)) -> Text {
  var before = State {}
  for index in 0..count { put(edit before, submitted_by_bo(), "{index}") }
  broken_from(before, "bo", make_edit)
}

fn submitted_by_bo() -> Slip {
  Slip {
    first_details: Details { title: "Tides", author_ids: ["bo"] },
    entries: [written(:author("bo"), :recorded(at(10, :submitted), 0))],
  }
}

test "an account submits at most five papers in a day" {
  expect broken_after_submitting(4, current => put(edit current, submitted_by_bo(), "new")) == ""
  expect broken_after_submitting(5, current => put(edit current, submitted_by_bo(), "new"))
    .contains("at most five")

  // Papers from before there was a limit can still be written on.
  var withdrawn = submitted_by_bo()
  withdrawn.entries.push(written(:author("bo"), :recorded(at(10, :withdrawn), 1)))
  expect broken_after_submitting(7, current => put(edit current, withdrawn, "6")) == ""
}

test "an entry can't claim to have been written on another day" {
  refusal = broken_by_entry("mo", :office("mo"), next(:withdrawn), written_on: each(8, 12))
  expect refusal.contains("the day on which it was written")
}

test "an entry isn't dated before the one above it" {
  var longer = in_review()
  longer.entries.push(written(:office("mo"), :struck(3), 10))
  expect broken_by_adding("mo", longer, written(:office("mo"), :struck(2), 10)) == ""
  expect broken_by_adding("mo", longer, written(:office("mo"), :struck(2), 9)).contains("above it")
}

// Mo sends it back to Rae and has her report, over and over, in one write.
fn broken_by_set(size: Int, change_last: fn(edit Entry)) -> Text {
  var longer = in_review()
  for index in 0..size {
    step: Step = if index % 2 == 0 { :reported(1) } else { :sent_for_review(1) }
    entry = written(:office("mo"), :recorded(at(5, step), 4 + index))
    longer.entries.push(Entry { ..entry, set_start: 4 })
  }

  change_last(edit longer.entries[3 + size])
  broken_by("mo", current => put(edit current, longer))
}

test "a set is saved in one go, with one writer, day and reason" {
  expect broken_by_set(each(1, 50), _ => {}) == ""
  for refusal in [
    broken_by_set(51, _ => {}),
    broken_by_set(2, last => { last.set_start = none }),
    broken_by_set(2, last => { last.set_start = 5 }),
    broken_by_set(1, last => { last.set_start = 3 }),
    broken_by_set(2, last => { last.reason = :wrong_day }),
    broken_by_set(2, last => { last.written_on = day(11) }),
  ] {
    expect refusal.contains("in one go")
  }
}

test "a note can't be added to an old entry, or be left waiting for a new one" {
  key = (Text("1"), each(-1, 0, 3, 4))
  refusal = broken_by("mo", current => current.notes.put(key, Private(journal, Text("By the way"))))
  expect refusal.contains("only written with its entry")
}

test "a slip tells a story that could have happened" {
  expect broken_by_entry("mo", :office("mo"), next(:resubmitted)).contains("could have happened")
}

test "nobody reviews or edits their own paper" {
  with_rae = Change.amended(Details { title: "Tides", author_ids: ["ann", "rae"] })
  expect broken_by_entry("mo", :office("mo"), each(next(:assigned("ann")), with_rae))
    .contains("both")
  expect broken_by_sending(3, ["rae", "sol", "ann"]).contains("both")

  // Only the lines that stand count, and they count for someone who has been taken off the paper.
  var mended = in_review()
  mended.entries.push(written(:office("mo"), :struck(2)))
  expect broken_by_adding("mo", mended, written(:office("mo"), with_rae)) == ""
  for change in [with_rae, :amended(mended.first_details)] {
    mended.entries.push(written(:office("mo"), change))
  }

  again = written(:office("mo"), :recorded(at(5, each(:sent_for_review(1), :assigned("rae"))), 3))
  expect broken_by_adding("mo", mended, again).contains("both")
}

// Flo takes over on day 4.
fn taken_over() -> Slip {
  var longer = in_review()
  longer.entries.push(written(:office("mo"), :recorded(at(4, :assigned("flo")), 4), 4))
  longer
}

test "an editor writes only what happened in their own time" {
  flo = Party.editor("flo")
  in_time = written(flo, :recorded(at(4, :reported(1)), 5))
  too_early = written(flo, :recorded(at(each(3, 4), :reported(1)), 4))
  expect broken_by_adding("flo", taken_over(), in_time) == ""
  expect broken_by_adding("flo", taken_over(), too_early).contains("their own entries")
}

test "an editor signs as a reviewer just when it's about her own report or declining" {
  var hers = in_review()
  hers.entries.push(written(:office("mo"), :recorded(at(4, :assigned("rae")), 4), 4))
  (as_editor, as_reviewer) = (Party.editor("rae"), Party.reviewer(1))
  answer: Step = each(:reported(1), :declined(1))
  own = Change.recorded(at(5, answer), 5)
  expect broken_by_adding("rae", hers, written(as_reviewer, own)) == ""
  expect broken_by_adding("rae", hers, written(as_editor, own)).contains("their own entries")
  anothers = written(each(as_reviewer, :reviewer(2)), :recorded(at(5, :reported(2)), 5))
  expect broken_by_adding("rae", hers, anothers).contains("their own entries")

  // A report from before there was this rule has her name, and is still hers to change.
  hers.entries.push(written(each(as_editor, as_reviewer), own))
  change: Change = each(:struck(5), :corrected(5, at(3, answer), 4))
  expect broken_by_adding("rae", hers, written(as_reviewer, change)) == ""
  expect broken_by_adding("rae", hers, written(as_editor, change)).contains("their own entries")
}

test "a manuscript isn't sent for review to its own editor" {
  to_rae = written(:office("mo"), :corrected(1, at(1, :assigned("rae")), 1))
  expect broken_by_adding("mo", in_review(), to_rae).contains("its own editor")

  // A slip that said so before there was this rule can still be written on.
  old_slip = slip_with([(1, :assigned("rae")), (2, :sent_for_review(1)), (2, :sent_for_review(2))])
  expect broken_by_adding("mo", old_slip, written(:office("mo"), next(:withdrawn))) == ""
}

test "a correction replaces a line that stood with one of its kind" {
  var longer = in_review()
  longer.entries.push(written(:office("mo"), :corrected(3, at(3, :sent_for_review(2)), 3)))
  fair = Change.corrected(4, at(4, :sent_for_review(2)), 3)
  expect broken_by_adding("mo", longer, written(:office("mo"), fair)) == ""

  unfair: Change = each(
    :struck(3),
    :corrected(3, at(4, :reported(2)), 4),
    :corrected(4, at(4, :sent_for_review(3)), 3),
    :corrected(4, at(4, :withdrawn), 3),
  )
  expect broken_by_adding("mo", longer, written(:office("mo"), unfair)).contains("line that stood")
}

fn broken_by_sending(seat: Int, take ids: List<Text>) -> Text {
  var longer = in_review()
  longer.entries.push(written(:office("mo"), next(:sent_for_review(seat))))
  broken_by("mo", current => {
    put(edit current, longer)
    put_reviewers(edit current, copy ids)
  })
}

test "each reviewer has one seat, and each seat a reviewer" {
  expect broken_by_sending(3, ["rae", "sol", "tam"]) == ""
  for refusal in [
    broken_by_sending(3, ["rae", "sol"]),
    broken_by_sending(4, ["rae", "sol", "tam"]),
    broken_by_sending(3, ["rae", "sol", "rae"]),
    broken_by("mo", current => put_reviewers(edit current, ["rae", "sol", each("tam", "ann")])),
  ] {
    expect refusal.contains("one seat")
  }
}
