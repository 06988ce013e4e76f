// Correcting one of a slip's lines, or striking it out.
import ../../share/reasons { Reason }
import ../../share/words
import ../../src/corrections { Correction }
import ../../src/sheet { SheetLine }
import ../../src/writing { Why }
import ./form_parts { Buttons, CoAuthorWarning, DecisionField, FormDialog, NoteField, ReasonField }
import ./layout { Field }
import ./people_fields { EditorField }

const reasons_to_strike: List<Reason> = [:never_happened, :wrong_person, :other]

pub view CorrectionForm(
  line: SheetLine,
  is_sample: Bool,
  typed_co_authors: Str,
  on.correct: (Correction, Why),
  on.strike: Why,
  on.close,
) {
  var is_striking = false

  fn entered(correction: Correction, why: Why) -> (Correction, Why) { (correction, why) }

  <FormDialog title="Change entry {line.entry_number}" on.close={on.close()}>
    <div class="stack">
      <p>
        <strong>
          {line.kind.label} if not line.detail.is_empty() { ": {line.detail}" }
        </strong>
        ", {words.date(line.on)}. "
        <span class="muted">"This stays readable in the history, whatever you change."</span>
      </p>
      if line.kind is not :submitted {
        <div class="segmented" role="group" aria-label="Kind of change">
          <button aria-pressed={not @is_striking} on.click={@is_striking = false}>
            "Correct it"
          </button>
          <button aria-pressed={@is_striking} on.click={@is_striking = true}>
            "Strike it out"
          </button>
        </div>
      }
      if @is_striking {
        <form on.submit={await on.strike(form)}>
          <ReasonField reasons={reasons_to_strike}/>
          <NoteField/>
          <Buttons action_label="Strike out the line" on.close={on.close()}/>
        </form>
      } else {
        // allow(unchecked-edit): it's sent with the slip's edition, and refused if that has changed.
        <form on.submit={await on.correct(entered(form))}>
          if line.kind is :assigned {
            <CoAuthorWarning typed={typed_co_authors}/>
            <EditorField is_sample={is_sample} kept={line.detail}/>
          }
          if line.decision is not none { <DecisionField chosen={line.decision}/> }
          <div class="pair">
            <Field label="Day it happened" name="on" type="date" value="{line.on}" required/>
            <ReasonField reasons={reasons_to_correct(line)}/>
          </div>
          <NoteField/>
          <Buttons action_label="Save the correction" on.close={on.close()}/>
        </form>
      }
    </div>
  </FormDialog>
}

fn reasons_to_correct(line: SheetLine) -> List<Reason> {
  var reasons: List<Reason> = [:wrong_day]
  if line.kind is :assigned { reasons.push(:wrong_person) }
  if line.decision is not none { reasons.push(:wrong_decision) }
  reasons.push(:other)
  reasons
}
