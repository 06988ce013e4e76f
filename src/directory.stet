// The people who can be named on a slip.
import calls
import text_search
import server/backend { Tx, User }
import ../share/roles { Role }
import ./access
import ./account
import ./sample_papers { Character }
import ./slip { Slip }
import ./state { database }

// Anyone can join under any name, so the address is what tells two people apart.
pub data Contact { key id: Text, name: Text, email: Text, is_editor: Bool }

export query contacts(user: User, is_for_sample: Bool) -> List<Contact> {
  access.check_may_name_people(user)
  var all = database.members()
    .list().items
    .filter(member => not member.disabled)
    .map(member => Contact {
      id: member.id,
      name: account.name_of(database.state(), member.id),
      email: member.name,
      is_editor: member.role >= Role.editor.rank,
    })

  if is_for_sample { all.extend(Character.all.map(made_up_contact)) }
  all.sorted_by(contact => text_search.fold(contact.name))
}

fn made_up_contact(character: Character) -> Contact {
  Contact {
    id: character.id(),
    name: character.full_name,
    email: "made up",
    is_editor: character.is_editor,
  }
}

const has_no_account: Str = "One of those people has no account, or has left."

// Returns none for someone who can't be named.
fn rank_of(tx: Tx, id: Str, is_for_sample: Bool) -> Int? {
  if is_for_sample and Character.all.first_where(it => it.id() == id) is some(character) {
    return if character.is_editor { Role.editor.rank } else { Role.member.rank }
  }

  member = try tx.members.get(id)
  if member.disabled { none } else { member.role }
}

pub fn chosen_editor(tx: Tx, saved: Slip, editor_id: Text?) -> Text {
  id = editor_id else ""
  if (rank_of(tx, id, saved.is_sample) else Role.member.rank) < Role.editor.rank {
    fail calls.invalid("Choose one of the editors.", field: "editor_id")
  }

  if saved.has_listed_as_author(id) {
    fail calls.invalid("An author can't edit their own paper.", field: "editor_id")
  }

  id
}

pub fn check_reviewer(tx: Tx, saved: Slip, id: Str) {
  problem: Str? = if rank_of(tx, id, saved.is_sample) is none {
    has_no_account
  } else if saved.has_listed_as_author(id) {
    "An author can't review their own paper."
  } else if saved.route().editor_id == id {
    "Its editor can't also be its reviewer."
  } else {
    none
  }

  if problem is some(message) { fail calls.invalid(message, field: "reviewer_ids") }
}

pub fn check_author(tx: Tx, id: Str) {
  if rank_of(tx, id, is_for_sample: false) is none {
    fail calls.invalid(has_no_account, field: "author_ids")
  }
}
