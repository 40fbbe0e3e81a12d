// A student's request to show their film at one event.
import time { Date }
import ../../share/details { Request }
import ../../share/status { Status }

// `remark` is what the adviser said to the student, or why the screening was reopened.
pub data Screening { request: Request, status: Status, since: Moment, remark: Text = "" }

// A run that has begun isn't over, since it still has days to come.
pub fn Screening.is_over(self, today: Date) -> Bool { @request.occasion.last_day < today }

// Returns it with a new status, and nothing left of the old one.
pub fn Screening.moved(self, status: Status, now: Moment, remark: Str = "") -> Screening {
  Screening { request: @request, status, since: now, remark }
}
