// The forms that add a line to a draft, and correct one. They save nothing, and so ask no reason.
import calls
import ../../share/kinds { Kind }
import ../../share/words
import ../../src/corrections { Correction }
import ../../src/draft { NewLine }
import ../../src/draft_sheet { DraftLine, DraftReviewer }
import ../../src/sheet { Sheet }
import ./form_parts { Buttons, Choice, CoAuthorWarning, DecisionField, FormDialog }
import ./layout { Field }
import ./people_fields { EditorField }
import ./reviewers_field { ReviewersField }

// A sending to several reviewers is a line for each.
pub view AddLineForm(
  sheet: Sheet,
  reviewers: List<DraftReviewer>,
  on.add: List<NewLine>,
  on.close,
) {
  var kind: Kind? = none
  live is_sample = sheet.summary.is_sample

  fn entered(new: NewLine, reviewer_ids: List<Text>) -> List<NewLine> {
    if new.kind is not :sent_for_review { return [new] }
    if reviewer_ids.is_empty() {
      fail calls.invalid("Choose at least one reviewer.", field: "reviewer_ids")
    }

    reviewer_ids.map(id => NewLine { ..new, reviewer_id: id })
  }

  <FormDialog title="Add a handover" on.close={on.close()}>
    // allow(unchecked-edit): it only adds to the draft.
    <form on.submit={on.add(entered(form))}>
      <Choice label="What happened" name="kind" on.change={@kind = Kind.from_name(value)}>
        for offered in sheet.offers.late { <option value={offered}>{offered.label}</option> }
      </Choice>
      if @kind is some(:assigned | :sent_for_review) {
        <CoAuthorWarning typed={sheet.typed_co_authors}/>
      }
      match @kind {
        some(:assigned) => <EditorField is_sample={@is_sample}/>
        some(:sent_for_review) => <ReviewersField is_sample={@is_sample}/>
        some(:reported | :declined | :recalled) => {
          <Choice label="Reviewer" name="reviewer_id">
            for reviewer in reviewers { <option value={reviewer.id}>{reviewer.name}</option> }
          </Choice>
          <small class="muted">
            "Someone new is listed here once the draft has a sending to them."
          </small>
        }
        some(:decided | :letter_sent) => <DecisionField chosen={none}/>
        else => {}
      }
      <Field label="Day it happened" name="on" type="date" required/>
      <Buttons action_label="Add to the draft" on.close={on.close()}/>
    </form>
  </FormDialog>
}

pub view CorrectLineForm(sheet: Sheet, line: DraftLine, on.correct: Correction, on.close) {
  <FormDialog title="Correct the line" on.close={on.close()}>
    // allow(unchecked-edit): it only changes the draft, which is saved with the slip's edition.
    <form on.submit={on.correct(form)}>
      <p>
        <strong>
          {line.kind.label} if not line.detail.is_empty() { ": {line.detail}" }
        </strong>
        ", {words.date(line.on)}"
      </p>
      if line.kind is :assigned {
        <CoAuthorWarning typed={sheet.typed_co_authors}/>
        <EditorField is_sample={sheet.summary.is_sample} kept={line.detail}/>
      }
      if line.decision is not none { <DecisionField chosen={line.decision}/> }
      <Field label="Day it happened" name="on" type="date" value="{line.on}" required/>
      <Buttons action_label="Change the draft" on.close={on.close()}/>
    </form>
  </FormDialog>
}
