// The frame and the small fields that the slip's forms share.
import widgets/dialog
import ../../share/reasons { Reason }
import ./layout { Field }

pub view FormDialog(title: Str, on.close, children: view()) {
  <dialog.AlertDialog aria-label={title} class="form-dialog" on.close={on.close()}>
    <h2>{title}</h2>
    children()
  </dialog.AlertDialog>
}

pub view Buttons(action_label: Str, on.close) {
  <footer>
    <button type="button" on.click={on.close()}>"Cancel"</button>
    <button class="primary">{action_label}</button>
  </footer>
}

// A select that starts blank, so that nobody records a choice that they didn't make.
pub view Choice(label: Str, children: view(), ...select) {
  <div>
    <label>
      {label}
      <select required ...>
        <option value="">"Choose…"</option>
        children()
      </select>
    </label>
  </div>
}

pub view ReasonField(reasons: List<Reason>) {
  <Choice label="Reason" name="reason">
    for reason in reasons { <option value={reason}>{reason.label}</option> }
  </Choice>
}

// Unless the box is ticked no day is sent, so a page that's open overnight still means today.
pub view WhenFields(question: Str, label: Str) {
  var is_late = false

  <label><input type="checkbox" checked={edit @is_late}/> {question}</label>
  if @is_late { <LateFields label={label}/> }
}

pub view LateFields(label: Str) {
  <div class="pair">
    <Field label={label} name="on" type="date" required/>
    <ReasonField reasons={[:found_in_email, :heard_later, :not_written, :other]}/>
  </div>
}

pub view NoteField() {
  <div>
    <label>"Note" <textarea name="note" rows="2"></textarea></label>
    <small class="muted">"Optional. Only you, the editor and the office can read it."</small>
  </div>
}
