// Proves that a screening keeps each work that played in it, and that one that's over keeps its
// whole list. Nothing calls this code.
import time { Date }
import ../../share/territory { Territory }
import ./calendar { today }
import ./film { Film }
import ./film_rules { Change }
import ./findings
import ./item { Item, Permission }
import ./screening { Screening }

// On the day itself, when nothing on record is dated later, `as_on` gives an item just as it
// stands.
pub proof fn last_day_is_as_it_stands(listed: Item, day: Date, territory: Territory) {
  require has_nothing_after(listed, day, territory)

  spec shown = listed.as_on(day, territory)
  claim shown.details == listed.details and shown.cut_on == listed.cut_on
  claim shown.permissions.size == listed.permissions.size
  claim every j in 0..listed.permissions.size {
    shown.permissions[j].terms == listed.permissions[j].terms
      and shown.permissions[j].withdrawn_on == listed.permissions[j].withdrawn_on
  }
}

spec fn has_nothing_after(listed: Item, day: Date, territory: Territory) -> Bool {
  listed.listed_on.day_in(territory) <= day
    and (listed.cut_on?.day_in(territory) else day) <= day
    and listed.earlier.all(it => it.edited_on.day_in(territory) <= day)
    and listed.permissions.all(permission => {
      permission.recorded_on.day_in(territory) <= day
        and (permission.withdrawn_on?.day_in(territory) else day) <= day
        and permission.earlier.all(it => it.corrected_on.day_in(territory) <= day)
    })
}

// This goes by the record of each day, and not by the rule that says which items count.
pub proof fn no_played_item_is_missing(
  film: Film,
  screening: Screening,
  now: Moment,
  i: Int,
  day: Date,
) {
  spec occasion = screening.request.occasion

  require 0 <= i < film.items.size and occasion.first_day <= day <= occasion.last_day
  require film.items[i].as_on(day, occasion.territory).is_in_film()

  claim if film.findings_for(screening, now) returns found { found.any(it => it.number == i) }
}

// Until a screening is over, no change that passes `State.rules` turns an item that has played into
// another work, or takes it off that day's record, unless the request stays withdrawn for good.
pub proof fn played_work_stays(change: Change, number: Int, i: Int, day: Date) {
  require change.keeps_record() and change.keeps_screenings()
  require change.keeps_playing_items() and change.asks_in_time()
  require 0 <= number < change.before.screenings.size and 0 <= i < change.before.items.size

  spec screening = change.before.screenings[number]
  spec territory = screening.request.occasion.territory

  require screening.request.occasion.first_day <= day < today(change.now, territory)
  require not screening.is_over(change.now)
    and change.before.items[i].as_on(day, territory).is_in_film()

  claim change.after.items[i].as_on(day, territory).is_in_film()
  claim if screening.status is :withdrawn {
    change.after.screenings[number].status is :withdrawn
  } else {
    change.after.items[i].details == change.before.items[i].details
  }
}

// No change that passes `State.rules` alters what a screening that's over shows.
pub proof fn past_findings_are_fixed(change: Change, number: Int, now: Moment) {
  require change.keeps_record() and change.keeps_past_wording() and change.keeps_screenings()
  require 0 <= number < change.before.screenings.size
  require change.before.screenings[number].is_over(change.now)
  require change.before.screenings[number].is_over(now)

  claim if change.before.findings_for(change.before.screenings[number], now) returns was {
    if change.after.findings_for(change.after.screenings[number], now) returns is_now {
      is_now == was
    }
  }

  occasion = change.before.screenings[number].request.occasion
  (day, territory) = (occasion.last_day, occasion.territory)
  prove every i in 0..change.before.items.size {
    findings.looks_same(
      change.before.items[i].as_on(day, territory),
      change.after.items[i].as_on(day, territory),
      occasion,
    )
  } by {
    item_is_fixed(change, number, i)
  }

  (a, b) = (
    item.as_on(change.before.items, day, territory),
    item.as_on(change.after.items, day, territory),
  )
  findings.checks_agree(a, b, findings.check(a, occasion), findings.check(b, occasion), occasion)
}

proof fn item_is_fixed(change: Change, number: Int, i: Int) {
  require change.keeps_record() and change.keeps_past_wording()
  require 0 <= number < change.before.screenings.size and 0 <= i < change.before.items.size
  require change.before.screenings[number].is_over(change.now)

  spec day = change.before.screenings[number].request.occasion.last_day
  spec territory = change.before.screenings[number].request.occasion.territory
  claim findings.looks_same(
    change.before.items[i].as_on(day, territory),
    change.after.items[i].as_on(day, territory),
    change.before.screenings[number].request.occasion,
  )

  permissions_are_fixed(change.before.items[i], change.after.items[i], change.now, day, territory)
}

proof fn permissions_are_fixed(
  was: Item,
  is_now: Item,
  now: Moment,
  day: Date,
  territory: Territory,
) {
  require film_rules.keeps_item(was, is_now, now) and day < today(now, territory)

  claim identical(
    item.permissions_on(was.permissions, day, territory),
    item.permissions_on(is_now.permissions, day, territory),
  )

  size = was.permissions.size
  prove every j in 0..size {
    identical(was.permissions[j].as_on(day, territory), is_now.permissions[j].as_on(day, territory))
  } by {
    permission_is_fixed(was.permissions[j], is_now.permissions[j], now, day, territory)
  }

  prefixes_agree(was.permissions, is_now.permissions, is_now.permissions.size, day, territory)
}

proof fn prefixes_agree(
  a: [Permission],
  b: [Permission],
  size: Int,
  day: Date,
  territory: Territory,
) {
  require a.size <= b.size and 0 <= size <= b.size
  require every j in 0..a.size {
    a[j].recorded_on == b[j].recorded_on
      and identical(a[j].as_on(day, territory), b[j].as_on(day, territory))
  }

  require every j in a.size..b.size { day < b[j].recorded_on.day_in(territory) }

  claim identical(
    item.permissions_on(a[..min(size, a.size)], day, territory),
    item.permissions_on(b[..size], day, territory),
  )

  if size > 0 { prefixes_agree(a, b, size - 1, day, territory) }
}

proof fn permission_is_fixed(
  was: Permission,
  is_now: Permission,
  now: Moment,
  day: Date,
  territory: Territory,
) {
  require film_rules.keeps_permission(was, is_now, now) and day < today(now, territory)

  claim identical(was.as_on(day, territory), is_now.as_on(day, territory))
}
