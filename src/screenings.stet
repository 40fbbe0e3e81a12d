// Checking a screening against a film's permissions.
import server/backend { User }
import ../share/coverage { Occasion }
import ./access
import ./model/findings { Finding }
import ./state { State }

// Says what would fall short, without asking anyone.
export query try_out(user: User, db: State, film_id: Text, occasion: Occasion) -> List<Finding> {
  findings.check(access.film(db, user, film_id).film.items, occasion)
}
