// The fields that choose people, and the search behind them.
import text_search
import widgets/combobox { MultiSelect, Option }
import ../../src/directory { Contact }

// In a correction, `kept` names the editor who stays if no other is chosen.
pub view EditorField(is_sample: Bool, kept: Text? = none) {
  live contacts = Server.directory.contacts(is_sample)

  <div>
    <label>
      "Editor"
      <select name="editor_id" required={kept is none}>
        <option value="">
          if kept is some(name) { "Still {name}" } else { "Choose…" }
        </option>
        for contact in @contacts else [] if contact.is_editor {
          <option value={contact.id}>{option_for(contact).label}</option>
        }
      </select>
    </label>
  </div>
}

// Picks several people by typing part of a name or an address. Someone who isn't on a short list
// takes their whole address, which `on.look_up` is given. `beside` follows each who is offered.
pub view PeopleField(
  label: Str,
  name: HtmlName,
  is_sample: Bool = false,
  initial: List<Option> = [],
  on.look_up: Text,
  beside: view(Option),
) {
  live contacts = Server.directory.contacts(is_sample)
  live is_short = Server.directory.is_list_short()
  var chosen = initial
  var typed = ""
  live address = address_to_find(@typed, @is_short == true)
  live found = Server.directory.find(@address)
  live options = @contacts.map(listed => options_for(@typed, listed, @found else none))

  // A refusal of the choice is shown in the fieldset that has its name.
  <fieldset class="people-field" name={name}>
    <label for={name}>{label}</label>
    <MultiSelect
      id={name}
      name={name}
      placeholder="Type a name"
      no_options={
        if @is_short == true {
          "Nobody found. Type their whole address, or the office can invite them."
        } else {
          "Nobody has that name. The office can invite them."
        }
      }
      chosen={@chosen}
      options={@options}
      on.search={
        @typed = value
        on.look_up(@address)
      }
      on.change={@chosen = value}
    >
      view row(option) {
        <span class="offered"><span>{option.label}</span> beside(option)</span>
      }
    </MultiSelect>
    if @is_short == true {
      <small class="muted">"{why_short} To find anyone else, type their whole address."</small>
    }
  </fieldset>
}

pub const why_short: Str = "You've been an author here, so your list of people is kept short. A full one could show who reviews you. Yours has the editors, and the authors and reviewers of the slips that you see in full."

// The server is only asked about what could be an address.
pub fn address_to_find(typed: Str, is_list_short: Bool) -> Text {
  if is_list_short and typed.has('@') { typed } else { "" }
}

fn options_for(typed: Str, listed: [Contact], found: Contact?) -> List<Option> {
  var options = listed.map(option_for).filter(option => text_search.contains(option.label, typed))
  if found is some(contact) and not options.any(option => option.value == contact.id) {
    options.insert(0, option_for(contact))
  }

  options
}

fn option_for(contact: Contact) -> Option {
  Option { value: contact.id, label: "{contact.name} ({contact.email})" }
}
