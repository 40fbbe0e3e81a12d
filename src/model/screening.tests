import ../../share/territory { Territory }
import ../helpers/samples { day, festival }

test "a screening that an earlier release reopened too late was cleared through its last day" {
  // In Tonga, that's 00:30 on the 4th.
  since = day("2027-03-03").start_of_day() + 11.5h
  for territory in [Territory.japan, :tonga] {
    request = Request { event: "Shorts", occasion: festival(territory, "2027-03-02", "2027-03-02") }
    reopened = Screening { request, status: :reopened, since }
    expect reopened.cleared_through(since + 24h) == day("2027-03-02")
  }
}
