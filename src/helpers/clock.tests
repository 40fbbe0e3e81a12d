// A scene starts just after 09:00 on 1 March 2027. Times are UTC.
import time
import server/scenarios { wait }

// Waits for a day and a time in March 2027, such as "02T14:59".
pub fn wait_until(when: Str) {
  moment = time.parse("2027-03-{when}:00Z") else panic("that isn't a time")
  wait(moment - Clock.now())
}
