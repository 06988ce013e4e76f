// The people who can be named on a slip.
import calls
import text_search
import server/backend { Tx, User }
import ../share/roles { Role }
import ./access
import ./roster { Person }
import ./sample_papers { Character }
import ./slip { Slip }
import ./state { State }

// Anyone can join under any name, so the address is what tells two people apart.
pub data Contact { key id: Text, name: Text, email: Text, is_editor: Bool }

export query contacts(user: User, is_for_sample: Bool) -> List<Contact> {
  var all = roster.list(user).filter_map(contact_for)
  if is_for_sample { all.extend(Character.all.map(made_up_contact)) }
  all.sorted_by(contact => text_search.fold(contact.name))
}

// Whether the user's lists of people are short, so that they have to find the others by address.
export query is_list_short(user: User, db: State) -> Bool {
  access.check_may_name_people(user)
  access.has_been_author(db, user)
}

export query find(user: User, address: Text) -> Contact? {
  contact_for(try roster.find(user, address))
}

fn contact_for(person: Person) -> Contact? {
  Person { id, name, email, role, is_disabled, .. } = person
  if is_disabled { none } else { Contact { id, name, email, is_editor: role is not :member } }
}

fn made_up_contact(character: Character) -> Contact {
  Contact {
    id: character.id(),
    name: character.full_name,
    email: "made up",
    is_editor: character.is_editor,
  }
}

const has_no_account: Str = "One of those people has no account, or has left."

// Returns none for someone who can't be named.
fn rank_of(tx: Tx, id: Str, is_for_sample: Bool) -> Int? {
  if is_for_sample and Character.all.first_where(it => it.id() == id) is some(character) {
    return if character.is_editor { Role.editor.rank } else { Role.member.rank }
  }

  member = try tx.members.get(id)
  if member.disabled { none } else { member.role }
}

pub fn chosen_editor(tx: Tx, saved: Slip, editor_id: Text?) -> Text {
  id = editor_id else ""
  if (rank_of(tx, id, saved.is_sample) else Role.member.rank) < Role.editor.rank {
    fail calls.invalid("Choose one of the editors.", field: "editor_id")
  }

  if saved.has_listed_as_author(id) {
    fail calls.invalid("An author can't edit their own paper.", field: "editor_id")
  }

  id
}

pub fn check_reviewer(tx: Tx, saved: Slip, id: Str) {
  problem: Str? = if rank_of(tx, id, saved.is_sample) is none {
    has_no_account
  } else if saved.has_listed_as_author(id) {
    "An author can't review their own paper."
  } else if saved.route().editor_id == id {
    "Its editor can't also be its reviewer."
  } else {
    none
  }

  if problem is some(message) { fail calls.invalid(message, field: "reviewer_ids") }
}

pub fn check_author(tx: Tx, id: Str) {
  if rank_of(tx, id, is_for_sample: false) is none {
    fail calls.invalid(has_no_account, field: "author_ids")
  }
}
