// A film's screenings, a line for each.
import locale
import time { Date }
import ../../share/status { Status }
import ../../src/screenings { ScreeningSummary }
import ./wording

// Those to come are listed soonest first, and those that are over latest first.
pub view ScreeningsSection(screenings: List<ScreeningSummary>) {
  live upcoming = screenings.filter(it => not it.is_over)
  live past = screenings.filter(it => it.is_over).reversed()

  <section>
    <h2>"Screenings"</h2>
    if @upcoming.is_empty() {
      <p class="muted">"None is coming up."</p>
    } else {
      <ScreeningList screenings={@upcoming}/>
    }
    if not @past.is_empty() {
      <details>
        <summary>"Past screenings ({@past.size})"</summary>
        <ScreeningList screenings={@past}/>
      </details>
    }
  </section>
}

pub view ScreeningList(screenings: List<ScreeningSummary>) {
  <ul class="list screenings">
    for screening in screenings {
      <li>
        <div>
          <a href="/films/{screening.film_id}/screenings/{screening.number}">{screening.event}</a>
          <small>{wording.occasion(screening.occasion)}</small>
          if screening.status.needs_decision() and not screening.is_over {
            <small><GapCount count={screening.gap_count}/></small>
          }
        </div>
        <StatusBadge
          status={screening.status}
          is_over={screening.is_over}
          cleared_through={screening.cleared_through}
        />
      </li>
    }
  </ul>
}

pub view GapCount(count: Int) {
  if count == 0 {
    <span class="status success">"No gaps"</span>
  } else {
    <span class="status danger">{count.with_noun("gap", "gaps")}</span>
  }
}

pub view StatusBadge(status: Status, is_over: Bool, cleared_through: Date? = none) {
  if cleared_through is some(day) {
    <span class="badge">"Cleared through {locale.date(day)}, then reopened"</span>
  } else if is_over and status.needs_decision() {
    <span class="badge">"Not cleared in time"</span>
  } else {
    <span class="badge {tone(status)}">{status.label}</span>
  }
}

pub table tone(status: Status) -> Literal {
  :waiting   => "primary"
  :reopened  => "warning"
  :cleared   => "success"
  :declined  => "danger"
  :withdrawn => "neutral"
}
