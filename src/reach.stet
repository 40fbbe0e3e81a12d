// Where a film's permissions would let it play today, so that a student can see what to aim for.
import time { Date }
import server/backend { Now, User }
import ../share/coverage { Occasion, Showing }
import ../share/territory { Territory }
import ./access
import ./model/film { Film }
import ./state { State }

// `territories` is just Worldwide if that's covered.
pub data KindReach { key showing: Showing, territories: List<Territory> }

pub data Reach { day: Date, kinds: List<KindReach> }

export query for_today(user: User, db: State, now: Now, film_id: Text) -> Reach {
  film = access.film(db, user, film_id).film
  day = time.date(now)
  kinds =
    Showing.all.map(showing => KindReach { showing, territories: covered(film, showing, day) })
  Reach { day, kinds }
}

fn covered(film: Film, showing: Showing, day: Date) -> List<Territory> {
  found = Territory.all.filter(territory => {
    occasion = Occasion { territory, showing, first_day: day, last_day: day }
    film.items.all(it => not it.is_in_film() or it.is_covered(occasion))
  })

  if found.has(:worldwide) { [:worldwide] } else { found }
}
