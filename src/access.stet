// Who may see and do what. Queries and mutations get their rows from these functions, and don't
// test the user themselves.
import server/backend { User }
import ./state { Band, State }

// The bands that the user plays in, each with its id.
pub fn bands_of(db: State, user: User) -> List<(Text, Band)> {
  db.bands.all_with_key(it => it.player, user.id).to_list()
}
