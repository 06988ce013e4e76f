// A proof that reviewers stay anonymous. Nothing calls it.
import time { Date }
import server/backend { Now, ServerZone, User }
import server/private_rows { Private }
import ./access
import ./register { FoundSlip }
import ./state { journal, State }

type Outcome<E> = replied(FoundSlip) | refused(E)

// Whoever a paper's reviewers are, its author is sent exactly the same slip and history, for today
// and for any earlier day.
pub fn author_cannot_tell(
  edit db: State,
  user: User,
  now: Now,
  zone: ServerZone,
  number: Text,
  as_of: Date?,
  is_authors_copy: Bool,
  other_reviewers: List<Text>,
) -> ProofOnly<Bool> fails nothing {
  claim result

  opened = access.find_original(db, user, number) else return proof_only(true)
  if not opened.slip.details().author_ids.has(user.id) { return proof_only(true) }

  before = outcome(() => register.slip(user, db, now, zone, number, as_of, is_authors_copy))
  db.reviewers.put(number, Private(journal, other_reviewers))
  prove identical(access.find_original(db, user, number), some(opened))
  after = outcome(() => register.slip(user, db, now, zone, number, as_of, is_authors_copy))
  proof_only(identical(before, after))
}

fn outcome<E>(query: fn() -> FoundSlip fails E) -> Outcome<E> {
  :replied(query() catch failure { return :refused(failure) })
}
