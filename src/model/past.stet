// Proves that a screening that's over keeps the list of its last day. Nothing calls this code.
import time { Date }
import ./calendar
import ./film_rules { Change }
import ./findings
import ./item { Item, Permission }

// On the day itself, when nothing on record is dated later, `as_on` gives an item just as it
// stands.
pub proof fn last_day_is_as_it_stands(listed: Item, day: Date) {
  require has_nothing_after(listed, day)

  spec shown = listed.as_on(day)
  claim shown.details == listed.details and shown.cut_on == listed.cut_on
  claim shown.permissions.size == listed.permissions.size
  claim every j in 0..listed.permissions.size {
    shown.permissions[j].terms == listed.permissions[j].terms
      and shown.permissions[j].withdrawn_on == listed.permissions[j].withdrawn_on
  }
}

spec fn has_nothing_after(listed: Item, day: Date) -> Bool {
  listed.listed_on <= day
    and (listed.cut_on else day) <= day
    and listed.earlier.all(it => it.edited_on <= day)
    and listed.permissions.all(permission => {
      permission.recorded_on <= day
        and (permission.withdrawn_on else day) <= day
        and permission.earlier.all(it => it.corrected_on <= day)
    })
}

// No change that passes `State.rules` alters what a screening that's over shows.
pub proof fn past_findings_are_fixed(change: Change, number: Int, now: Moment) {
  require change.keeps_record() and change.keeps_past_wording() and change.keeps_screenings()
  require 0 <= number < change.before.screenings.size
  require change.before.screenings[number].is_over(change.today)
  require change.today <= calendar.today(now)

  claim if change.before.findings_for(change.before.screenings[number], now) returns was {
    if change.after.findings_for(change.after.screenings[number], now) returns is_now {
      is_now == was
    }
  }

  occasion = change.before.screenings[number].request.occasion
  day = occasion.last_day
  prove every i in 0..change.before.items.size {
    findings.looks_same(change.before.items[i].as_on(day), change.after.items[i].as_on(day))
  } by {
    item_is_fixed(change, number, i)
  }

  (a, b) = (item.as_on(change.before.items, day), item.as_on(change.after.items, day))
  findings.checks_agree(a, b, findings.check(a, occasion), findings.check(b, occasion), occasion)
}

proof fn item_is_fixed(change: Change, number: Int, i: Int) {
  require change.keeps_record() and change.keeps_past_wording()
  require 0 <= number < change.before.screenings.size and 0 <= i < change.before.items.size
  require change.before.screenings[number].is_over(change.today)

  spec day = change.before.screenings[number].request.occasion.last_day
  claim findings.looks_same(change.before.items[i].as_on(day), change.after.items[i].as_on(day))

  permissions_are_fixed(change.before.items[i], change.after.items[i], change.today, day)
}

proof fn permissions_are_fixed(was: Item, is_now: Item, today: Date, day: Date) {
  require film_rules.keeps_item(was, is_now, today) and day < today

  claim identical(
    item.permissions_on(was.permissions, day),
    item.permissions_on(is_now.permissions, day),
  )

  size = was.permissions.size
  prove every j in 0..size {
    identical(was.permissions[j].as_on(day), is_now.permissions[j].as_on(day))
  } by {
    permission_is_fixed(was.permissions[j], is_now.permissions[j], today, day)
  }

  prefixes_agree(was.permissions, is_now.permissions, is_now.permissions.size, day)
}

proof fn prefixes_agree(a: [Permission], b: [Permission], size: Int, day: Date) {
  require a.size <= b.size and 0 <= size <= b.size
  require every j in 0..a.size {
    a[j].recorded_on == b[j].recorded_on and identical(a[j].as_on(day), b[j].as_on(day))
  }

  require every j in a.size..b.size { day < b[j].recorded_on }

  claim identical(
    item.permissions_on(a[..min(size, a.size)], day),
    item.permissions_on(b[..size], day),
  )

  if size > 0 { prefixes_agree(a, b, size - 1, day) }
}

proof fn permission_is_fixed(was: Permission, is_now: Permission, today: Date, day: Date) {
  require film_rules.keeps_permission(was, is_now, today) and day < today

  claim identical(was.as_on(day), is_now.as_on(day))
}
