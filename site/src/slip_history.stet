// The back of a slip: every entry that was ever written on it, newest first.
import ../../share/words
import ../../src/history { Deed, HistoryEntry }

table label(deed: Deed) -> Str {
  :recorded     => "Recorded"
  :entered_late => "Entered late"
  :corrected    => "Corrected"
  :struck       => "Struck out"
  :amended      => "Amended"
}

pub view SlipHistory(entries: List<HistoryEntry>) {
  <ol class="history" aria-label="History">
    for entry in entries.reversed() { <HistoryRow entry={entry}/> }
  </ol>
}

view HistoryRow(entry: HistoryEntry) {
  <li>
    <span class="serial">"{entry.number}"</span>
    <div class="signature">
      <span class="written-on">{words.date(entry.written_on)}</span>
      <span class="by">"{entry.by} ({entry.capacity.name})"</span>
    </div>
    <div class="content">
      <p class="eyebrow" class.changed={entry.deed is not :recorded}>
        {label(entry.deed)}
        if entry.replaces is some(earlier) { " entry {earlier}" }
      </p>
      if entry.said is some(said) { <p><del>{said}</del></p> }
      if entry.says is some(says) {
        <p class="says">
          {says}
          if entry.replaced_by is some(later) {
            <span class="muted">" (changed by entry {later})"</span>
          }
        </p>
      }
      if entry.reason is some(reason) { <p class="why">"Why: {reason.label}"</p> }
      if entry.note is some(note) { <blockquote>{note}</blockquote> }
    </div>
  </li>
}
