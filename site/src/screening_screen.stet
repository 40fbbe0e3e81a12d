// One screening: where it stands, and how each borrowed item measures up to it.
import calls
import icons { Icon }
import widgets/dialog
import widgets/relative_time { RelativeTime }
import ../../share/verdicts { Finding }
import ../../src/access { Side }
import ../../src/items { ListedItem, ShownItem }
import ../../src/screenings { ScreeningReport }
import ./decision_form { DecisionForm }
import ./findings_list { FindingsList }
import ./layout { BackLink, Shell }
import ./notes_panel { NotesPanel }
import ./permission_forms { RecordButton }
import ./permission_row { PermissionRow }
import ./screening_list { StatusBadge }
import ./wording

view ScreeningScreen(id: Text, number: Int) at "/films/{id}/screenings/{number}" in Shell {
  live report = await Server.screenings.one(id, number)

  <title>"{@report.review.film_title} at {@report.request.event}"</title>
  <header>
    <hgroup>
      <BackLink to="/films/{id}" label="{@report.review.film_title}, by {@report.review.student}"/>
      <h1>{@report.request.event}</h1>
      <p>{wording.occasion(@report.request.occasion)}</p>
    </hgroup>
  </header>
  <div class="with-aside aside-on-top">
    <div class="stack">
      <FindingsList findings={@report.findings} occasion={@report.request.occasion}>
        view actions(finding) {
          if @report.cut_items.first_where(it => it.item.number == finding.number) is some(cut) {
            <CutPermissions listed={cut}/>
          } else if finding.is_gap() and not @report.is_over {
            <Remedy film_id={id} side={@report.side} gap={finding}/>
          }
        }
      </FindingsList>
      if @report.is_over {
        <p class="muted">"This is the list as it stood on the last day."</p>
      }
    </div>
    <aside class="stack">
      <div class="card stack standing">
        <Standing report={@report}/>
        if @report.review.screening.status is :cleared {
          <a class="button" href="/films/{id}/screenings/{number}/letter">
            <Icon name={icons.file_check}/>
            "Letter of clearance"
          </a>
        }
        match @report.side {
          _ if @report.is_over => {}
          :student => <StudentActions report={@report}/>
          :adviser if @report.review.screening.status is :withdrawn => {}
          :adviser => <DecisionForm report={@report}/>
        }
      </div>
      if @report.side is :adviser { <NotesPanel film_id={id}/> }
    </aside>
  </div>
}

// The film's own page doesn't offer these for an item that's cut.
view CutPermissions(listed: ListedItem) {
  if not listed.permissions.is_empty() {
    <details class="remedy">
      <summary>"Change its permissions"</summary>
      for permission in listed.permissions {
        <PermissionRow permission={permission} may_change={true}/>
      }
    </details>
  }
  <div class="remedy"><RecordButton item={listed.item}/></div>
}

view Remedy(film_id: Text, side: Side, gap: Finding) {
  if gap.is_cut {
    <p class="remedy">
      "It was cut after it had played, so these dates still need a permission for it. "
      match side {
        :student => <a href="/films/{film_id}/check">"Ask afresh for the remaining days."</a>
        :adviser => "The student can ask afresh for the remaining days."
      }
    </p>
  } else if side is :adviser {
    item = ShownItem { film_id, number: gap.number, details: gap.details }
    <div class="remedy"><RecordButton item={item}/></div>
  }
}

view Standing(report: ScreeningReport) {
  <div class="row">
    <StatusBadge
      status={report.review.screening.status}
      is_over={report.is_over}
      cleared_through={report.cleared_through}
    />
    <small class="muted end">
      <RelativeTime at={report.review.screening.since} is_past={true}/>
    </small>
  </div>
  <p class="explanation">{explanation(report)}</p>
  if not report.remark.is_blank() {
    <blockquote class="typed remark">{report.remark}</blockquote>
  }
  if not report.request.message.is_blank() {
    <p class="muted typed">"{report.review.student} wrote: {report.request.message}"</p>
  }
}

fn explanation(report: ScreeningReport) -> Text {
  match report.review.screening.status {
    :reopened if report.cleared_through is not none =>
      "It wasn't cleared again, so it has no letter."
    :waiting | :reopened if report.is_over => "Its dates passed without a clearance."
    :waiting => "This isn't cleared yet, and needs an adviser's decision."
    :reopened => "This is no longer cleared, and needs a new decision."
    :cleared => "{report.decided_by} cleared this screening."
    :declined => "{report.decided_by} declined this screening."
    :withdrawn => "{report.review.student} withdrew this request."
  }
}

view StudentActions(report: ScreeningReport) {
  live decision = calls.deciding_on(report.review.screening)

  fn withdraw() {
    detail = if report.is_too_late_to_ask {
      "Its first day has passed, so you won't be able to ask about these dates again."
    } else {
      "You can ask again until its first day ends, but it will need a new decision."
    }

    if await dialog.confirm(
      "Withdraw this request?",
      detail: detail,
      accept: "Withdraw it",
      is_destructive: true,
    ) {
      await Server.screenings.withdraw(@decision.seen)
    }
  }

  if not report.review.screening.status.is_off() {
    <button on.click={await withdraw()}>"Withdraw request"</button>
  } else if not report.is_too_late_to_ask {
    <button on.click={await Server.screenings.ask_again(@decision.seen)}>"Ask again"</button>
  }
}
