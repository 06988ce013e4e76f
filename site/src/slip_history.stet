// The back of a slip: every entry that was ever written on it, newest first.
import ../../share/words
import ../../src/history { Deed, HistoryEntry }

table label(deed: Deed) -> Str {
  :recorded            => "Recorded"
  :entered_late        => "Entered late"
  :corrected           => "Corrected"
  :moved               => "Moved"
  :corrected_and_moved => "Corrected and moved"
  :struck              => "Struck out"
  :amended             => "Amended"
}

pub view SlipHistory(entries: List<HistoryEntry>) {
  <ol class="history" aria-label="History">
    for entry in entries.reversed() {
      if entry.set is none {
        <HistoryRow entry={entry}/>
      } else if entry.set == entry.number {
        <SavedTogether entries={entries.filter(other => other.set == entry.set)}/>
      }
    }
  </ol>
}

view SavedTogether(entries: List<HistoryEntry>) {
  <li class="together">
    <p class="eyebrow">"Saved together: {entries.size.with_noun("entry", "entries")}"</p>
    <ol aria-label="Saved together">
      for entry in entries.reversed() { <HistoryRow entry={entry}/> }
    </ol>
  </li>
}

view HistoryRow(entry: HistoryEntry) {
  <li>
    <span class="serial">"{entry.number}"</span>
    <div class="signature">
      <span class="written-on">{words.date(entry.written_on)}</span>
      <span class="by">"{entry.by} ({entry.capacity.name})"</span>
    </div>
    <div class="content">
      <p class="eyebrow" class.changed={entry.deed is not :recorded}>
        {label(entry.deed)}
        if entry.replaces is some(earlier) { " entry {earlier}" }
        if entry.deed is :moved | :corrected_and_moved { " within its day" }
      </p>
      if entry.said is some(said) and entry.deed is not :moved { <p><del>{said}</del></p> }
      if entry.says is some(says) {
        <p class="says">
          {says}
          if entry.replaced_by is some(later) {
            <span class="muted">" (changed by entry {later})"</span>
          }
        </p>
      }
      if entry.reason is some(reason) { <p class="why">"Why: {reason.label}"</p> }
      if entry.note is some(note) { <blockquote>{note}</blockquote> }
    </div>
  </li>
}
