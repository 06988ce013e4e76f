// The people who can be named on a slip.
import calls
import text_search
import server/backend { Now, ServerZone, Tx, User }
import server/members { Member }
import ../share/roles { Role }
import ./access
import ./calendar
import ./parties
import ./refusals
import ./roster { Person }
import ./sample_papers { Character }
import ./slip { Slip }
import ./state { database, State }
import ./workload { Workload }

// Anyone can join under any name, so the address is what tells two people apart.
pub data Contact { key id: Text, name: Text, email: Text, is_editor: Bool }

export query contacts(user: User, is_for_sample: Bool) -> List<Contact> {
  var all = roster.list(user).filter_map(contact_for)
  if is_for_sample { all.extend(Character.all.map(made_up_contact)) }
  all.sorted_by(contact => text_search.fold(contact.name))
}

// Whether the user's lists of people are short, so that they have to find the others by address.
export query is_list_short(user: User, db: State) -> Bool {
  access.check_may_ask_about_people(user)
  access.has_been_author(db, user)
}

export query find(user: User, address: Text) -> Contact? {
  contact_for(try roster.find(user, address))
}

// How busy each of their contacts is, and anyone else whom this address finds.
export query workloads(
  user: User,
  now: Now,
  zone: ServerZone,
  is_for_sample: Bool,
  address: Text,
) -> List<Workload> {
  var ids = contacts(user, is_for_sample).map(contact => copy contact.id)
  if find(user, address) is some(found) and not ids.has(found.id) { ids.push(found.id) }
  access.workloads(database.state(), user, calendar.today(now, zone), is_for_sample, ids)
}

fn contact_for(person: Person) -> Contact? {
  Person { id, name, email, role, is_disabled, .. } = person
  if is_disabled { none } else { Contact { id, name, email, is_editor: role is not :member } }
}

fn made_up_contact(character: Character) -> Contact {
  Contact {
    id: character.id(),
    name: character.full_name,
    email: "made up",
    is_editor: character.is_editor,
  }
}

const has_no_account: Str = "One of those people has no account, or has left."

// Returns none for someone who can't be named. `account` is the one that has this id, if any.
fn rank_of(account: Member?, id: Str, is_for_sample: Bool) -> Int? {
  if is_for_sample and Character.all.first_where(it => it.id() == id) is some(character) {
    return if character.is_editor { Role.editor.rank } else { Role.member.rank }
  }

  member = try account
  if member.disabled { none } else { member.role }
}

pub fn check_may_edit(account: Member?, saved: Slip, id: Str) {
  if (rank_of(account, id, saved.is_sample) else Role.member.rank) < Role.editor.rank {
    fail calls.invalid(refusals.choose_an_editor, field: "editor_id")
  }

  if saved.has_listed_as_author(id) {
    fail calls.invalid("An author can't edit their own paper.", field: "editor_id")
  }
}

// This is about the person alone. Whether they're its editor is for conflicts.stet.
pub fn check_may_review(account: Member?, saved: Slip, id: Str) {
  if rank_of(account, id, saved.is_sample) is none {
    fail calls.invalid(has_no_account, field: "reviewer_ids")
  }

  if saved.has_listed_as_author(id) {
    fail calls.invalid("An author can't review their own paper.", field: "reviewer_ids")
  }
}

pub fn check_author(tx: Tx, id: Str) {
  if rank_of(tx.members.get(id), id, is_for_sample: false) is none {
    fail calls.invalid(has_no_account, field: "author_ids")
  }
}
