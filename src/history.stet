// Every entry on a slip, in the order that it was written down, as one reader may see it.
import time { Date }
import ../share/reasons { Reason }
import ../share/words
import ./access { Dossier }
import ./handover { Handover }
import ./naming
import ./slip { Details, Entry }
import ./state { Names }
import ./summary { Capacity }

pub type Deed = recorded | entered_late | corrected | moved | corrected_and_moved | struck | amended

// `says` is none for a striking out, and `said` is what the entry replaced. Entries that were saved
// together have the number of the first of them as their `set`.
pub data HistoryEntry {
  key number: Int,
  written_on: Date,
  by: Text,
  capacity: Capacity,  // since anyone can join under any name
  deed: Deed,
  says: Text?,
  said: Text?,
  replaces: Int?,
  replaced_by: Int?,
  reason: Reason?,
  note: Text?,
  set: Int? = none,
}

pub fn history_of(names: Names, opened: Dossier) -> List<HistoryEntry> {
  claim result.size == opened.entries().size

  // Each entry still says what it said, whether or not it stands.
  claim every position, entry in opened.entries() {
    result[position].says == wording(names, opened, entry)
      and result[position].written_on == entry.written_on
      and result[position].reason == entry.reason
  }

  // One that replaces another quotes it, and each is marked.
  claim every position, entry in opened.entries() {
    if entry.change.replaces() is some(earlier) {
      result[position].said == result[earlier].says
        and result[position].replaces == earlier + 1
        and result[earlier].replaced_by is not none
    }
  }

  List.filled_by(opened.entries().size, position => history_entry(names, opened, position))
}

fn history_entry(names: Names, opened: Dossier, position: Size) -> HistoryEntry {
  entry = opened.entries()[position]
  replacement = opened.entries().find_where(later => later.change.replaces() == position)
  HistoryEntry {
    number: position + 1,
    written_on: entry.written_on,
    by: naming.writer(names, opened, entry),
    capacity: summary.capacity_of(entry.by),
    deed: deed_of(opened, entry),
    says: wording(names, opened, entry),
    said: earlier_wording(names, opened, position),
    replaces: entry.change.replaces().map(at => at + 1),
    replaced_by: replacement.map(at => at + 1),
    reason: entry.reason,
    note: opened.notes[position],
    set: entry.set_start.map(at => at + 1),
  }
}

pub fn deed_of(opened: Dossier, entry: Entry) -> Deed {
  match entry.change {
    :recorded(handover, _) => if handover.on < entry.written_on { :entered_late } else { :recorded }
    :corrected(earlier, handover, _) if entry.is_moved => if opened.entries()[earlier].change
          .handover()
        == handover {
      :moved
    } else {
      :corrected_and_moved
    }
    :corrected(_, _, _) => :corrected
    :struck(_) => :struck
    :amended(_) => :amended
  }
}

pub spec fn tells_of(says: Text?, written: Handover) -> Bool {
  says is some(text)
    and text.starts_with(written.step.kind().label)
    and text.ends_with(words.date(written.on))
}

pub fn wording(names: Names, opened: Dossier, entry: Entry) -> Text? {
  claim (result is none) == (entry.change is :struck(_))
  claim if entry.change.handover() is some(written) { tells_of(result, written) }

  if entry.change is :amended(details) { return heading(names, details) }
  handover = try entry.change.handover()
  (label, detail) = (handover.step.kind().label, naming.detail(names, opened, handover.step))
  what: Text = if detail.is_empty() { label } else { "{label}: {detail}" }
  "{what}, {words.date(handover.on)}"
}

// What the entry at this position replaced, if anything.
pub fn earlier_wording(names: Names, opened: Dossier, position: Size) -> Text? {
  entries = opened.entries()
  if entries[position].change is :amended(_) {
    version = entries[..position].count(entry => entry.change is :amended(_))
    return heading(names, opened.slip().all_details()[version])
  }

  wording(names, opened, entries[try entries[position].change.replaces()])
}

fn heading(names: Names, details: Details) -> Text {
  "“{details.title}”, by {naming.authors(names, details)}"
}
