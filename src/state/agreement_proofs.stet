// What the proofs say of agreements and the films that have them. None of this runs.
part of state

// Every item that has an agreement has its present terms, and none has one that's withdrawn.
pub spec fn State.is_in_step(self) -> Bool {
  every id: Text { @is_film_in_step(id) }
}

pub spec fn State.is_film_in_step(self, id: Str) -> Bool {
  @film(id) is not some(film) or follows_agreements(film, @agreements)
}

// An earlier release's data has no agreements either.
pub proof fn starts_in_step(db: State) {
  require every id: Text {
    db.film(id) is not some(film)
      or film.items.all(item => item.permissions.all(it => it.agreement is none))
  }

  claim db.is_in_step()
}

// No report on a screening to come relies on a deal that has ended, or on terms that it has lost.
pub proof fn no_item_outlives_its_deal(db: State, film_id: Text, i: Int, occasion: Occasion) {
  require db.is_in_step()

  claim if db.film(film_id) is some(film)
      and findings.check(film.items, occasion) returns found
      and found.get(i)?.verdict is some(:covered(terms, some(name))) {
    any id: Text {
      db.agreement(id) is some(deal)
        and deal.name == name
        and deal.terms == terms
        and deal.withdrawn_at is none
        and deal.terms.scope.covers(occasion)
    }
  }
}

// What a loop over films keeps true: each is as it was, or has had one change that an adviser may
// make.
pub spec fn State.is_advised_since(self, before: State, now: Moment) -> Bool {
  every id: Text {
    match (before.films.row(id), @films.row(id)) {
      (some(was), some(row)) => identical(row, was)
        or (row.owner == was.owner and film_rules.adviser_may(inside(was), inside(row), now))
      (none, none) => true
      else => false
    }
  }
}

pub proof fn advises_one_more(before: State, so_far: State, after: State, id: Text, now: Moment) {
  require so_far.is_advised_since(before, now) and after.films.differs_only_at(so_far.films, id)
  require after.films.row(id)?.owner == before.films.row(id)?.owner
  require before.film(id) is some(was)
    and after.film(id) is some(film)
    and film_rules.adviser_may(was, film, now)

  claim after.is_advised_since(before, now)
}
