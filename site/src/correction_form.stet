// Correcting one of a slip's lines, or striking it out.
import ../../share/reasons { Reason }
import ../../src/corrections { Correction }
import ../../src/sheet { Sheet, SheetLine }
import ../../src/writing { Why }
import ./form_parts { Buttons, FormDialog, NoteField, ReasonField }
import ./line_fields { DayToCorrect, FieldsToCorrect, LineWording }

const reasons_to_strike: List<Reason> = [:never_happened, :wrong_person, :other]

pub view CorrectionForm(
  sheet: Sheet,
  line: SheetLine,
  on.correct: (Correction, Why),
  on.strike: Why,
  on.close,
) {
  var is_striking = false

  fn entered(correction: Correction, why: Why) -> (Correction, Why) { (correction, why) }

  <FormDialog title="Change entry {line.entry_number}" on.close={on.close()}>
    <div class="stack">
      <p>
        <LineWording kind={line.kind} detail={line.detail} day={line.on}/>
        ". "
        <span class="muted">"This stays readable in the history, whatever you change."</span>
      </p>
      if line.kind is not :submitted {
        <div class="segmented" role="group" aria-label="Kind of change">
          <button aria-pressed={not @is_striking} on.click={@is_striking = false}>
            "Correct it"
          </button>
          <button aria-pressed={@is_striking} on.click={@is_striking = true}>
            "Strike it out"
          </button>
        </div>
      }
      if @is_striking {
        <form on.submit={await on.strike(form)}>
          <ReasonField reasons={reasons_to_strike}/>
          <NoteField/>
          <Buttons action_label="Strike out the line" on.close={on.close()}/>
        </form>
      } else {
        // allow(unchecked-edit): it's sent with the slip's edition, and refused if that has changed.
        <form on.submit={await on.correct(entered(form))}>
          <FieldsToCorrect
            sheet={sheet}
            kind={line.kind}
            detail={line.detail}
            decision={line.decision}
          />
          <div class="pair">
            <DayToCorrect day={line.on}/>
            <ReasonField reasons={reasons_to_correct(line)}/>
          </div>
          <NoteField/>
          <Buttons action_label="Save the correction" on.close={on.close()}/>
        </form>
      }
    </div>
  </FormDialog>
}

fn reasons_to_correct(line: SheetLine) -> List<Reason> {
  var reasons: List<Reason> = [:wrong_day]
  if line.kind is :assigned { reasons.push(:wrong_person) }
  if line.decision is not none { reasons.push(:wrong_decision) }
  reasons.push(:other)
  reasons
}
