// A standing deal with a library or an archive, which is recorded once for all the items that rely
// on it.
import unicode
import ../../share/coverage { Scope }
import ../../share/details { Terms, has_same_choices }
import ../../share/text_limits { Name }
import ./calendar { today }

pub data Agreement {
  name: Name,
  terms: Terms,
  revision: Int = 0,  // This goes up with each change, even one back to earlier terms.
  withdrawn_at: Moment? = none,
}

// A change to a permission, or to an agreement and so to every permission under it.
pub type Amendment = correct(Terms) | withdraw

pub fn Agreement.amended(self, amendment: Amendment, now: Moment) -> Agreement {
  match amendment {
    :correct(terms) => Agreement { ..self, terms, revision: @revision + 1 }
    :withdraw => Agreement { ..self, withdrawn_at: now, revision: @revision + 1 }
  }
}

// Gives the `present` terms, with each field that an adviser changed from `seen` as they `typed`
// it. It's none if the last day would then be before the first.
pub fn merged(present: Terms, seen: Terms, typed: Terms) -> Terms? {
  claim if result is some(terms) { is_merge(terms, present, seen, typed) }
  claim if identical(present, seen) { result is not none }

  (stands, was, wanted) = (present.scope, seen.scope, typed.scope)
  first_day = if wanted.first_day == was.first_day { stands.first_day } else { wanted.first_day }
  last_day = if wanted.last_day == was.last_day { stands.last_day } else { wanted.last_day }
  if last_day is some(last) and last < first_day { return none }

  same_territories = has_same_choices(wanted.territories, was.territories)
  same_showings = has_same_choices(wanted.showings, was.showings)
  Terms {
    grantor: if typed.grantor == seen.grantor { present.grantor } else { typed.grantor },
    scope: Scope {
      territories: if same_territories { stands.territories } else { wanted.territories },
      showings: if same_showings { stands.showings } else { wanted.showings },
      first_day,
      last_day,
    },
    conditions: if typed.conditions == seen.conditions {
      present.conditions
    } else {
      typed.conditions
    },
  }
}

// A field that the adviser left alone stays as it stands, and one that they changed is theirs.
pub spec fn is_merge(terms: Terms, present: Terms, seen: Terms, typed: Terms) -> Bool {
  (scope, stands, was, wanted) = (terms.scope, present.scope, seen.scope, typed.scope)
  keeps_or_takes(terms.grantor, present.grantor, seen.grantor, typed.grantor)
    and keeps_or_takes(terms.conditions, present.conditions, seen.conditions, typed.conditions)
    and keeps_or_takes(scope.first_day, stands.first_day, was.first_day, wanted.first_day)
    and keeps_or_takes(scope.last_day, stands.last_day, was.last_day, wanted.last_day)
    and keeps_or_takes_set(
      scope.territories, stands.territories, was.territories, wanted.territories,
    )
    and keeps_or_takes_set(scope.showings, stands.showings, was.showings, wanted.showings)
}

spec fn keeps_or_takes<T: Equal>(field: T, present: T, seen: T, typed: T) -> Bool {
  if typed == seen { field == present } else { field == typed }
}

spec fn keeps_or_takes_set<T: Equal>(field: [T], present: [T], seen: [T], typed: [T]) -> Bool {
  if every choice: T { typed.has(choice) == seen.has(choice) } {
    field == present
  } else {
    field == typed
  }
}

pub fn Agreement.is_unchanged_by(self, amendment: Amendment) -> Bool {
  amendment is :correct(terms) and terms.says_same(@terms)
}

pub fn Agreement.is_in_force(self) -> Bool { @withdrawn_at is none }

// This is only for its label. One that has expired is still in force, until it's withdrawn.
pub fn Agreement.has_expired(self, now: Moment) -> Bool {
  @terms.scope.last_day is some(last) and last < today(now, :worldwide)
}

// This is the same whatever the name's capitals, or the spaces around it.
pub fn Agreement.name_key(self) -> Text { unicode.name_key(@name) }
