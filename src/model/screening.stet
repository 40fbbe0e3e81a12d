// A student's request to show their film at one event.
import time { Date }
import server/store
import ../../share/details { Request }
import ../../share/status { Status }
import ./calendar { today }

pub data Screening {
  request: Request,
  status: Status,
  since: Moment,
  remark: Text = "",  // what the adviser told the student, or why it was reopened
  decision: Decision? = none,  // while it's cleared or declined
  revision: Int = 0,  // This goes up with each change of status, even one back to an earlier one.
}

// Who decided, and what they were looking at. The title and the names are kept so that nobody can
// make a letter say something else by changing them. The first releases didn't save the names.
pub type Decision {
  pub readonly adviser_id: Text,
  pub readonly film_title: Text,
  pub readonly list_revision: Int,
  pub readonly adviser_name: Text? = none,
  pub readonly student_name: Text? = none,
}

pub Decision is store.Row

// This is the only way to make one, and main.stet says who may call it.
pub fn Decision.new(
  adviser_id: Str,
  film_title: Str,
  list_revision: Int,
  adviser_name: Str,
  student_name: Str,
) -> Decision {
  Decision { adviser_id, film_title, list_revision, adviser_name, student_name }
}

// A run that has begun isn't over, since it still has days to come.
pub fn Screening.is_over(self, now: Moment) -> Bool {
  @request.occasion.last_day < today(now, @request.occasion.territory)
}

pub fn Screening.is_live(self, now: Moment) -> Bool {
  @status is not :withdrawn and not @is_over(now)
}

pub fn Screening.is_too_late_to_ask(self, now: Moment) -> Bool {
  @request.occasion.first_day < today(now, @request.occasion.territory)
}

// For a run that ended up reopened, gives the last of its days that had ended by then, if any had.
pub fn Screening.cleared_through(self, now: Moment) -> Date? {
  if @status is not :reopened or not @is_over(now) { return none }
  occasion = @request.occasion
  day_before = try today(@since, occasion.territory).plus_days(-1)
  if day_before < occasion.first_day { return none }

  // Earlier releases could reopen a screening after it was over in its own country.
  if occasion.last_day < day_before { occasion.last_day } else { day_before }
}

// Returns it with a new status, and nothing left of the old one.
pub fn Screening.moved(self, status: Status, now: Moment, remark: Str = "") -> Screening {
  Screening { request: @request, status, since: now, remark, revision: @revision + 1 }
}
