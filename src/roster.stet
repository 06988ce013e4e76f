// Whom someone on the staff may list. A reviewer is often invited for one paper, so its author
// could tell them from a list of everyone. Nothing else can list the accounts (main.stet).
import fields
import unicode
import server/backend { User }
import server/members { Member }
import ../share/roles { Role }
import ./access
import ./account
import ./state { database, State }

// `is_invited` is none where a short list doesn't say.
pub data Person {
  key id: Text,
  name: Text,
  email: Text,
  role: Role,
  is_invited: Bool?,
  is_disabled: Bool,
  may_change: Bool,
}

pub Person is fields.Fields

pub fn list(user: User) -> List<Person> {
  access.check_may_ask_about_people(user)
  listed_for(database.state(), user, database.members().list().items)
}

// Finds anyone, by their whole address.
pub fn find(user: User, address: Str) -> Person? {
  access.check_may_ask_about_people(user)
  database.members().by_name(unicode.trim(address)).map(it => in_full(database.state(), user, it))
}

pub fn listed_for(db: State, user: User, accounts: [Member]) -> List<Person> {
  // Someone who has never been an author is given everyone.
  claim if not access.has_been_author(db, user) {
    result.map(person => person.id) == accounts.map(member => member.id)
  }

  if not access.has_been_author(db, user) { return accounts.map(it => in_full(db, user, it)) }
  known_ids = access.people_on_overseen_slips(db, user)
  accounts.filter_map(it => on_short_list(db, user, known_ids, it))
}

fn on_short_list(db: State, user: User, known_ids: Set<Text>, member: Member) -> Person? {
  if member.role >= Role.editor.rank { return in_full(db, user, member) }
  if not known_ids.has(member.id) { return none }

  // Someone who is known from another paper may be invited again for the reader's, or accept for
  // it. So an invitation doesn't show, and nor does its withdrawal.
  has_left = member.disabled and not member.invited
  Person { ..in_full(db, user, member), is_invited: none, is_disabled: has_left }
}

fn in_full(db: State, user: User, member: Member) -> Person {
  Person {
    id: member.id,
    name: account.name_of(db, member.id),
    email: member.name,
    role: roles.with_rank(member.role),
    is_invited: member.invited,
    is_disabled: member.disabled,
    may_change: member.id != user.id,
  }
}

// ## Proofs

// The later accounts are the earlier ones, and then any number of new members who are on no slip
// that the user oversees. An earlier member may have been invited again, or have accepted.
pub spec fn differ_only_in_newcomers(
  db: State,
  later_db: State,
  user: User,
  accounts: [Member],
  later: [Member],
) -> Bool {
  later.size >= accounts.size
    and every index, member in accounts {
      differ_only_in_invitation(member, later[index])
        and identical(db.names.row(member.id), later_db.names.row(member.id))
    }
    and every member in later[accounts.size..] {
      member.role < Role.editor.rank
        and not access.people_on_overseen_slips(db, user).has(member.id)
    }
}

spec fn differ_only_in_invitation(member: Member, later: Member) -> Bool {
  identical(later, member)
    or (member.role < Role.editor.rank
      and member.invited
      and (later.invited or not later.disabled)
      and (later.id, later.name, later.role) == (member.id, member.name, member.role))
}

pub proof fn newcomers_change_nothing(
  db: State,
  later_db: State,
  user: User,
  accounts: [Member],
  later: [Member],
) {
  require access.has_been_author(db, user) and access.has_been_author(later_db, user)
  require identical(
    access.people_on_overseen_slips(db, user),
    access.people_on_overseen_slips(later_db, user),
  )
  require differ_only_in_newcomers(db, later_db, user, accounts, later)

  claim if listed_for(db, user, accounts) returns was
      and listed_for(later_db, user, later) returns now {
    was == now
  }

  if accounts.size < later.size {
    newcomers_change_nothing(db, later_db, user, accounts, later[..later.size - 1])
  } else if accounts.size > 0 {
    newcomers_change_nothing(
      db,
      later_db,
      user,
      accounts[..accounts.size - 1],
      later[..later.size - 1],
    )
  }
}
