// The forms that add a line to a draft, and correct one. They save nothing, and so ask no reason.
import calls
import ../../share/kinds { Kind }
import ../../src/corrections { Correction }
import ../../src/draft { NewLine }
import ../../src/draft_sheet { DraftLine, DraftReviewer }
import ../../src/sheet { Sheet }
import ./form_parts { Buttons, Choice, FormDialog }
import ./layout { Field }
import ./line_fields { DayToCorrect, FieldsForKind, FieldsToCorrect, KindField, LineWording }

// A sending to several reviewers is a line for each.
pub view AddLineForm(
  sheet: Sheet,
  reviewers: List<DraftReviewer>,
  on.add: List<NewLine>,
  on.close,
) {
  var kind: Kind? = none

  fn entered(new: NewLine, reviewer_ids: List<Text>) -> List<NewLine> {
    if new.kind is not :sent_for_review { return [new] }
    if reviewer_ids.is_empty() {
      fail calls.invalid("Choose at least one reviewer.", field: "reviewer_ids")
    }

    reviewer_ids.map(id => NewLine { ..new, reviewer_id: id })
  }

  <FormDialog title="Add a handover" on.close={on.close()}>
    // allow(unchecked-edit): it only adds to the draft.
    <form on.submit={on.add(entered(form))}>
      <KindField sheet={sheet} on.choose={@kind = value}/>
      <FieldsForKind sheet={sheet} kind={@kind} is_in_draft={true}>
        <Choice label="Reviewer" name="reviewer_id">
          for reviewer in reviewers { <option value={reviewer.id}>{reviewer.name}</option> }
        </Choice>
        <small class="muted">
          "Someone new is listed here once the draft has a sending to them."
        </small>
      </FieldsForKind>
      <Field label="Day it happened" name="on" type="date" required/>
      <Buttons action_label="Add to the draft" on.close={on.close()}/>
    </form>
  </FormDialog>
}

pub view CorrectLineForm(sheet: Sheet, line: DraftLine, on.correct: Correction, on.close) {
  <FormDialog title="Correct the line" on.close={on.close()}>
    // allow(unchecked-edit): it only changes the draft, which is saved with the slip's edition.
    <form on.submit={on.correct(form)}>
      <p><LineWording kind={line.kind} detail={line.detail} day={line.on}/></p>
      <FieldsToCorrect
        sheet={sheet}
        kind={line.kind}
        detail={line.detail}
        decision={line.decision}
      />
      <DayToCorrect day={line.on}/>
      <Buttons action_label="Change the draft" on.close={on.close()}/>
    </form>
  </FormDialog>
}
