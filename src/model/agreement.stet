// A standing deal with a library or an archive, which is recorded once for all the items that rely
// on it.
import unicode
import ../../share/details { Terms }
import ../../share/text_limits { Name }
import ./calendar { today }

pub data Agreement {
  name: Name,
  terms: Terms,
  revision: Int = 0,  // This goes up with each change, even one back to earlier terms.
  withdrawn_at: Moment? = none,
}

// A change to a permission, or to an agreement and so to every permission under it.
pub type Amendment = correct(Terms) | withdraw

pub fn Agreement.amended(self, amendment: Amendment, now: Moment) -> Agreement {
  match amendment {
    :correct(terms) => Agreement { ..self, terms, revision: @revision + 1 }
    :withdraw => Agreement { ..self, withdrawn_at: now, revision: @revision + 1 }
  }
}

pub fn Agreement.is_unchanged_by(self, amendment: Amendment) -> Bool {
  amendment is :correct(terms) and terms.says_same(@terms)
}

pub fn Agreement.is_in_force(self) -> Bool { @withdrawn_at is none }

// This is only for its label. One that has expired is still in force, until it's withdrawn.
pub fn Agreement.has_expired(self, now: Moment) -> Bool {
  @terms.scope.last_day is some(last) and last < today(now, :worldwide)
}

// This is the same whatever the name's capitals, or the spaces around it.
pub fn Agreement.name_key(self) -> Text { unicode.name_key(@name) }
