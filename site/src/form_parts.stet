// The fields that the slip's forms share.
import calls
import text_search
import widgets/combobox { MultiSelect, Option }
import widgets/dialog
import ../../share/custody { Decision }
import ../../share/reasons { Reason }
import ../../src/directory { Contact }
import ../../src/workload { Workload }
import ./layout { Field }

pub view FormDialog(title: Str, on.close, children: view()) {
  <dialog.AlertDialog aria-label={title} class="form-dialog" on.close={on.close()}>
    <h2>{title}</h2>
    children()
  </dialog.AlertDialog>
}

pub view Buttons(action_label: Str, on.close) {
  <footer>
    <button type="button" on.click={on.close()}>"Cancel"</button>
    <button class="primary">{action_label}</button>
  </footer>
}

// A select that starts blank, so that nobody records a choice that they didn't make.
pub view Choice(label: Str, children: view(), ...select) {
  <div>
    <label>
      {label}
      <select required ...>
        <option value="">"Choose…"</option>
        children()
      </select>
    </label>
  </div>
}

pub view ReasonField(reasons: List<Reason>) {
  <Choice label="Reason" name="reason">
    for reason in reasons { <option value={reason}>{reason.label}</option> }
  </Choice>
}

// Unless the box is ticked no day is sent, so a page that's open overnight still means today.
pub view WhenFields(question: Str, label: Str) {
  var is_late = false

  <label><input type="checkbox" checked={edit @is_late}/> {question}</label>
  if @is_late { <LateFields label={label}/> }
}

pub view LateFields(label: Str) {
  <div class="pair">
    <Field label={label} name="on" type="date" required/>
    <ReasonField reasons={[:found_in_email, :heard_later, :not_written, :other]}/>
  </div>
}

pub view NoteField() {
  <div>
    <label>"Note" <textarea name="note" rows="2"></textarea></label>
    <small class="muted">"Optional. Only you, the editor and the office can read it."</small>
  </div>
}

pub view DecisionField(chosen: Decision?) {
  <Choice label="Decision" name="decision" value={chosen?.name else ""}>
    for decision in Decision.all { <option value={decision}>{decision.label}</option> }
  </Choice>
}

// The register can't know who a typed name is, so it leaves that to whoever is choosing.
pub view CoAuthorWarning(typed: Str) {
  if not typed.is_empty() {
    <div class="alert warning co-authors">
      <p>"These co-authors are only typed by name: " <strong>{typed}</strong></p>
      <p>
        "If any of them has an account, the office has to list them as an author first. Otherwise they could be chosen here, or see the reviewers."
      </p>
    </div>
  }
}

// In a correction, `kept` names the editor who stays if no other is chosen.
pub view EditorField(is_sample: Bool, kept: Text? = none) {
  live contacts = Server.directory.contacts(is_sample)

  <div>
    <label>
      "Editor"
      <select name="editor_id" required={kept is none}>
        <option value="">
          if kept is some(name) { "Still {name}" } else { "Choose…" }
        </option>
        for contact in @contacts else [] if contact.is_editor {
          <option value={contact.id}>{option_for(contact).label}</option>
        }
      </select>
    </label>
  </div>
}

// Picks several people by typing part of a name or an address. Someone who isn't on a short list
// takes their whole address, which `on.look_up` is given. `beside` follows each who is offered.
pub view PeopleField(
  label: Str,
  name: HtmlName,
  is_sample: Bool = false,
  initial: List<Option> = [],
  on.look_up: Text,
  beside: view(Option),
) {
  live contacts = Server.directory.contacts(is_sample)
  live is_short = Server.directory.is_list_short()
  var chosen = initial
  var typed = ""
  live address = address_to_find(@typed, @is_short == true)
  live found = Server.directory.find(@address)
  live options = @contacts.map(listed => options_for(@typed, listed, @found else none))

  // A refusal of the choice is shown in the fieldset that has its name.
  <fieldset class="people-field" name={name}>
    <label for={name}>{label}</label>
    <MultiSelect
      id={name}
      name={name}
      placeholder="Type a name"
      no_options={
        if @is_short == true {
          "Nobody found. Type their whole address, or the office can invite them."
        } else {
          "Nobody has that name. The office can invite them."
        }
      }
      chosen={@chosen}
      options={@options}
      on.search={
        @typed = value
        on.look_up(@address)
      }
      on.change={@chosen = value}
    >
      view row(option) {
        <span class="offered"><span>{option.label}</span> beside(option)</span>
      }
    </MultiSelect>
    if @is_short == true {
      <small class="muted">"{why_short} To find anyone else, type their whole address."</small>
    }
  </fieldset>
}

// The same, with how busy each of them is.
pub view ReviewersField(is_sample: Bool) {
  var address = ""
  live asked = Server.directory.workloads(is_sample, @address)
  live latest = calls.keep_previous(@asked)
  live figures = Map.of(@latest.value else [], theirs => (copy theirs.id, copy theirs))

  <PeopleField
    label="Reviewers"
    name="reviewer_ids"
    is_sample={is_sample}
    on.look_up={@address = value}
  >
    view beside(option) {
      if @figures.get(option.value) is some(theirs) {
        " " <small class="workload" class.danger={theirs.overdue > 0}>{wording(theirs)}</small>
      }
    }
  </PeopleField>
  <small class="muted">
    "The figures beside each person leave out any review that has to stay anonymous to you, such as one of your own paper."
  </small>
}

fn wording(theirs: Workload) -> Text {
  if theirs.out == 0 { return "No reviews out" }
  out: Text = "{theirs.out.with_noun("review", "reviews")} out"
  if theirs.overdue == 0 { out } else { "{out}, {theirs.overdue} overdue" }
}

pub const why_short: Str = "You've been an author here, so your list of people is kept short. A full one could show who reviews you. Yours has the editors, and the authors and reviewers of the slips that you see in full."

// The server is only asked about what could be an address.
pub fn address_to_find(typed: Str, is_list_short: Bool) -> Text {
  if is_list_short and typed.has('@') { typed } else { "" }
}

fn options_for(typed: Str, listed: [Contact], found: Contact?) -> List<Option> {
  var options = listed.map(option_for).filter(option => text_search.contains(option.label, typed))
  if found is some(contact) and not options.any(option => option.value == contact.id) {
    options.insert(0, option_for(contact))
  }

  options
}

fn option_for(contact: Contact) -> Option {
  Option { value: contact.id, label: "{contact.name} ({contact.email})" }
}
