// The fields for one of a slip's lines, which a single form and a draft's form share.
import time { Date }
import ../../share/custody { Decision }
import ../../share/kinds { Kind }
import ../../share/words
import ../../src/sheet { Sheet }
import ./form_parts { Choice }
import ./layout { Field }
import ./people_fields { EditorField }
import ./reviewers_field { ReviewersField }

// ## A new line

pub view KindField(sheet: Sheet, on.choose: Kind?) {
  <Choice label="What happened" name="kind" on.change={on.choose(Kind.from_name(value))}>
    for kind in sheet.offers.late { <option value={kind}>{kind.label}</option> }
  </Choice>
}

// What a line of this kind has to say. `children` asks whose review it's about. A letter starts
// with the decision that's waiting, except in a draft, which may have changed that.
pub view FieldsForKind(sheet: Sheet, kind: Kind?, is_in_draft: Bool, children: view()) {
  if kind is some(:assigned | :sent_for_review) {
    <CoAuthorWarning typed={sheet.typed_co_authors}/>
  }
  match kind {
    some(:assigned) => <EditorField is_sample={sheet.summary.is_sample}/>
    some(:sent_for_review) => <ReviewersField is_sample={sheet.summary.is_sample}/>
    some(:reported | :declined | :recalled) => children()
    some(:letter_sent) if not is_in_draft => <DecisionField chosen={sheet.offers.decision}/>
    some(:decided | :letter_sent) => <DecisionField chosen={none}/>
    else => {}
  }
}

// ## A correction

pub view LineWording(kind: Kind, detail: Str, day: Date) {
  <strong>
    {kind.label} if not detail.is_empty() { ": {detail}" }
  </strong>
  ", {words.date(day)}"
}

// What can be corrected besides the day. Each starts with what the line says.
pub view FieldsToCorrect(sheet: Sheet, kind: Kind, detail: Text, decision: Decision?) {
  if kind is :assigned {
    <CoAuthorWarning typed={sheet.typed_co_authors}/>
    <EditorField is_sample={sheet.summary.is_sample} kept={detail}/>
  }
  if decision is not none { <DecisionField chosen={decision}/> }
}

pub view DayToCorrect(day: Date) {
  <Field label="Day it happened" name="on" type="date" value="{day}" required/>
}

// ## Either

view DecisionField(chosen: Decision?) {
  <Choice label="Decision" name="decision" value={chosen?.name else ""}>
    for decision in Decision.all { <option value={decision}>{decision.label}</option> }
  </Choice>
}

// The register can't know who a typed name is, so it leaves that to whoever is choosing.
view CoAuthorWarning(typed: Str) {
  if not typed.is_empty() {
    <div class="alert warning co-authors">
      <p>"These co-authors are only typed by name: " <strong>{typed}</strong></p>
      <p>
        "If any of them has an account, the office has to list them as an author first. Otherwise they could be chosen here, or see the reviewers."
      </p>
    </div>
  }
}
