import time { Date }

// A screening can be anywhere, so the desk goes by the last place on Earth where a day ends, which
// is twelve hours behind UTC. Tonight's screening in Los Angeles then isn't taken to be over.
pub fn today(now: Moment) -> Date { time.date(now - 12h) }

expect "{today(time.parse("2027-03-02T11:59:59Z") else never)}" == "2027-03-01"
expect "{today(time.parse("2027-03-02T12:00:00Z") else never)}" == "2027-03-02"
