// What part someone has in a manuscript, and what that lets them see and write.
import ../share/kinds { Kind }
import ../share/roles { Role }
import ./handover { Seat, Step }
import ./slip { Change, Entry, Party, Slip }

// These stand for someone who isn't named, in what a reader is shown, and are never saved. No
// account has an empty id, so neither is taken for the writer of a note.
pub const unnamed_office = Party.office("")
pub const unnamed_author = Party.author("")

// Being an author comes before any role. Reviewer 1 is the first of `reviewer_ids`.
pub fn party_of(saved: Slip, reviewer_ids: [Text], user_id: Str, rank: Int) -> Party? {
  if saved.has_listed_as_author(user_id) {
    return if saved.details().author_ids.has(user_id) { :author(user_id) } else { none }
  }

  if rank >= Role.managing_editor.rank { return :office(user_id) }
  if rank >= Role.editor.rank and saved.route().editor_id == user_id { return :editor(user_id) }
  :reviewer((try reviewer_ids.find(user_id)) + 1)
}

// Insiders see everything about the manuscript, including who its reviewers are.
pub fn is_insider(party: Party) -> Bool { party is :office(_) | :editor(_) }

pub fn own_seat(party: Party) -> Seat? {
  if party is :reviewer(seat) { seat } else { none }
}

// The positions of the entries that they may see, which for a reviewer are those about their own
// assignments. They know each by its place in this list, from 1.
pub fn visible_entries(party: Party, saved: Slip) -> List<Size> {
  claim if party is :reviewer(seat) { identical(result, positions_about(seat, saved.entries)) }
  claim if party is not :reviewer(_) {
    result.size == saved.entries.size and every index, position in result { position == index }
  }

  seat = own_seat(party) else return List.filled_by<Size>(saved.entries.size, position => position)
  var own = List<Size>()
  for position in 0..saved.entries.size {
    invariant identical(own, positions_about(seat, saved.entries[..position]))

    if slip.last_entrys_seat(saved.entries[..position + 1]) == seat { own.push(position) }
  }

  own
}

pub spec fn positions_about(seat: Seat, entries: [Entry]) -> [Size] {
  claim every position in result {
    position < entries.size and slip.last_entrys_seat(entries[..position + 1]) == seat
  }

  claim every position in 0..entries.size {
    if slip.last_entrys_seat(entries[..position + 1]) == seat { result.has(position) }
  }

  if entries.is_empty() { return [] }
  earlier = positions_about(seat, entries[..entries.size - 1])
  if slip.last_entrys_seat(entries) == seat { earlier + [entries.size - 1] } else { earlier }
}

pub table may_record_kind(party: Party, kind: Kind) -> Bool {
  _            | :submitted                          => false
  :office(_)   | _                                   => true
  :editor(_)   | :sent_for_review or :decided or :handed_back => true
  :editor(_)   | :reported or :declined or :recalled => true
  :reviewer(_) | :reported or :declined              => true
  :author(_)   | :resubmitted or :withdrawn          => true
  _            | _                                   => false
}

pub fn may_record(party: Party, step: Step) -> Bool {
  claim if result and party is :reviewer(seat) {
    step == :reported(seat) or step == :declined(seat)
  }

  claim if result and party is :author(_) { step is :resubmitted | :withdrawn }

  may_record_kind(party, step.kind())
    and (party is not :reviewer(_) or step.seat() == own_seat(party))
}

// The part in which they write about a step, and so sign it. Authors read an editor's name, so one
// who has also been sent the paper answers for that review as its reviewer.
pub fn acting_as(party: Party, reviewer_ids: [Text], step: Step?) -> Party {
  (:editor(id), some(:reported(seat) | :declined(seat))) = (party, step) else return party
  if reviewer_ids.get(seat - 1) == id { :reviewer(seat) } else { party }
}

// Whether they may correct or strike out the line that an entry wrote.
pub fn may_replace(party: Party, reviewer_ids: [Text], entry: Entry) -> Bool {
  step = entry.change.handover()?.step else return false
  is_theirs = entry.by == party or entry.by == acting_as(party, reviewer_ids, step)
  party is :office(_) or (is_theirs and may_record(party, step))
}

pub fn may_amend(party: Party) -> Bool { party is :office(_) }

pub fn may_draft(party: Party) -> Bool { is_insider(party) }

// What happened under an earlier editor isn't a later one's to record.
pub fn is_in_their_time(party: Party, saved: Slip, change: Change) -> Bool {
  if party is not :editor(id) { return true }
  change.handover() is none or saved.editor_at(change) == id
}

pub fn may_make(party: Party, reviewer_ids: [Text], saved: Slip, change: Change) -> Bool {
  is_theirs = match change {
    :recorded(handover, _) => may_record(party, handover.step)
    :corrected(earlier, handover, _) => saved.entries.get(earlier) is some(entry)
      and may_replace(party, reviewer_ids, entry)
      and (party is :office(_) or may_record(party, handover.step))
    :struck(earlier) =>
      saved.entries.get(earlier) is some(entry) and may_replace(party, reviewer_ids, entry)
    :amended(_) => may_amend(party)
  }

  is_theirs
    and is_in_their_time(acting_as(party, reviewer_ids, saved.step_of(change)), saved, change)
}
