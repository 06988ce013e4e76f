// Who may see and do what. Queries and mutations get their slips from here, and don't test the user
// themselves.
import server/backend { User }
import ./slip { Slip }
import ./state { State }

// The slips that the user may see, with their numbers.
pub fn slips(db: State, user: User) -> List<(Text, Slip)> {
  db.slips.all().to_list().filter(((_, saved)) => saved.details().author_ids.has(user.id))
}
