// Where an adviser clears or declines a screening. It's beside the list, and not in a dialog over
// it, so that an adviser who's told that the list has changed can see how.
import calls
import ../../share/text_limits { Remark }
import ../../share/verdicts { gap_count }
import ../../src/decisions
import ../../src/screenings { ScreeningReport }
import ./layout { LongField }

type Choice = clear | decline

pub view DecisionForm(report: ScreeningReport) {
  live status = report.review.screening.status
  live has_gaps = gap_count(report.findings) > 0
  live decision = calls.deciding_on(report.review)

  fn decide(choice: Choice, remark: Remark) {
    match choice {
      :clear => await Server.decisions.clear(@decision.seen, remark)
      :decline => await Server.decisions.decline(@decision.seen, remark)
    }
  }

  <form
    on.submit={
      await decide(form)
      form.reset()
    }
  >
    if report.findings.is_empty() and @status is not :cleared {
      <p class="alert warning">"The list is empty. Make sure that the film borrows nothing."</p>
    }
    <LongField label="Message to the student" name="remark"/>
    <div class="row">
      if @status is not :cleared {
        <button class="primary" name="choice" value="clear" disabled={@has_gaps}>
          "Clear screening"
        </button>
      }
      if @status is not :declined {
        <button name="choice" value="decline">
          if @status is :cleared { "Decline after all" } else { "Decline" }
        </button>
      }
    </div>
    if @has_gaps {
      <small class="muted">"It can be cleared once nothing falls short."</small>
    }
  </form>
}
