// A standing deal with a library or an archive, which is recorded once for all the items that rely
// on it.
import unicode
import ../../share/details { Terms }
import ../../share/text_limits { Name }

pub data Agreement {
  name: Name,
  terms: Terms,
  revision: Int = 0,  // This goes up with each change, even one back to earlier terms.
  withdrawn_at: Moment? = none,
}

pub fn Agreement.is_in_force(self) -> Bool { @withdrawn_at is none }

// This is the same whatever the name's capitals, or the spaces around it.
pub fn Agreement.name_key(self) -> Text { unicode.name_key(@name) }
