// What the saved rows say about a member, in the words that claims use. None of this runs, and it
// calls none of the app's code, so a slip there can't change what a claim means.
import server/backend { User }
import server/private_rows
import ./park { Park }
import ./progress { Progress }
import ./state { State }

// Until she has saved something, she has no ticks, no favorites and no park.
pub spec fn saved_progress(db: State, user: User) -> Progress {
  row = db.progress.row(user.id) else return Progress {}
  row.read(private_rows.read_as(user.id)) else Progress {}
}

// It's none if she hasn't chosen a park, or if hers has been removed.
pub spec fn her_park(db: State, own: Progress) -> Park? { db.parks.row(try own.park_id) }
