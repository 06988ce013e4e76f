// A draft's lines, each with the buttons that change it.
import icons { Icon }
import ../../share/words
import ../../src/draft { Act, LineId }
import ../../src/draft_sheet { DraftLine, Mark }

table label(mark: Mark) -> Str {
  :added               => "Added"
  :corrected           => "Corrected"
  :moved               => "Moved"
  :corrected_and_moved => "Corrected and moved"
  :struck              => "Struck out"
}

pub fn name_of(id: LineId) -> Text {
  match id {
    :entry(number) => "entry {number}"
    :added(number) => "new line {number}"
  }
}

// If the button that has the focus goes, the row takes it.
pub view DraftRow(line: DraftLine, problem: Text?, on.act: Act, on.correct, on.take_back) {
  live name = name_of(line.id)

  <li tabindex="-1" class.changed={line.mark is not none} class.misfit={problem is not none}>
    <span class="entry">
      match line.id {
        :entry(number) => "{number}"
        :added(number) => "+{number}"
      }
    </span>
    <span class="happened">{words.date(line.on)}</span>
    <div class="what">
      <span class="says" class.struck={line.mark == :struck}>
        {line.kind.label}
        if not line.detail.is_empty() { ": " <strong>{line.detail}</strong> }
      </span>
      if line.mark is some(mark) { " " <span class="flag">{label(mark)}</span> }
      if line.corrected_from is some(earlier) { <del>{earlier}</del> }
      if problem is some(why) {
        <p class="problem"><strong>"Doesn't fit. "</strong>{why}</p>
      }
    </div>
    <div class="tools">
      if line.mark is not none {
        <Tool label="Take back the change to {@name}" tip="Take back" on.press={on.take_back()}>
          <Icon name={icons.undo_2}/>
        </Tool>
      }
      if line.above is not none or line.below is not none {
        <Tool
          label="Move {@name} up"
          tip="Move up in its day"
          is_off={line.above is none}
          on.press={if line.above is some(other) { on.act(:move_above(other)) }}
        >
          <Icon name={icons.arrow_up}/>
        </Tool>
        <Tool
          label="Move {@name} down"
          tip="Move down in its day"
          is_off={line.below is none}
          on.press={if line.below is some(other) { on.act(:move_below(other)) }}
        >
          <Icon name={icons.arrow_down}/>
        </Tool>
      }
      if line.may_change and line.mark != :struck {
        if line.id is :entry(_) and line.kind is not :submitted {
          <Tool label="Strike out {@name}" tip="Strike out" on.press={on.act(:strike)}>
            <Icon name={icons.strikethrough}/>
          </Tool>
        }
        <Tool label="Correct {@name}" tip="Correct" on.press={on.correct()}>
          <Icon name={icons.pencil}/>
        </Tool>
      }
    </div>
  </li>
}

// One that's off isn't `disabled`, so it keeps the focus when its line reaches the end of its day.
view Tool(label: Str, tip: Str, is_off: Bool = false, on.press, children: view()) {
  <button
    class="ghost icon"
    aria-label={label}
    aria-disabled={is_off}
    data-tip={tip}
    on.click={on.press()}
  >
    children()
  </button>
}
