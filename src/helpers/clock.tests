// A scene starts just after 09:00 on 1 March 2027. Times are UTC, and read "2027-03-02 14:59".
import time
import server/scenarios { move_clock, wait }

pub fn wait_until(when: Str) { wait(time_until(when)) }

// Sets the server's clock, without running the time between.
pub fn jump_to(when: Str) { move_clock(time_until(when)) }

// Does something with the server's clock 300 hours ahead, and then puts it right. Early in a scene,
// the screenings of the next eleven days seem to be over meanwhile.
pub fn with_fast_clock(act: fn()) {
  move_clock(300h)
  act()
  move_clock(-300h)
}

fn time_until(when: Str) -> Duration {
  moment = time.parse("{when.replace(" ", "T")}:00Z") else panic("that isn't a time")
  moment - Clock.now()
}
