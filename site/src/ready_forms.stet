// The button and the dialogs with which an adviser clears every request that's ready.
import ../../share/text_limits { Remark }
import ../../src/desk { DeskEntry }
import ../../src/ready { Outcome }
import ./layout { FormDialog, LongField }
import ./list_dialogs { ConfirmButtons, DialogList, ReportDialog }
import ./wording

pub view ClearAllButton(entries: List<DeskEntry>) {
  live ready = entries.filter(it => it.ready is not none)

  // This doesn't follow other people's changes, so what's confirmed is what was read.
  var listed: List<DeskEntry> = []
  var outcome: Outcome? = none

  // The dialog can be closed if the answer takes over 30 seconds, so this keeps its own list.
  fn confirm(remark: Remark) {
    sent = copy @listed
    answer = await Server.ready.clear(sent.filter_map(it => copy it.ready), remark)
    (@listed, @outcome) = (sent, answer)
  }

  fn close() { (@listed, @outcome) = ([], none) }

  <button class="primary" disabled={@ready.is_empty()} on.click={@listed = @ready}>
    "Clear all that are ready"
  </button>
  if @outcome is some(outcome) {
    <OutcomeDialog listed={@listed} outcome={outcome} on.close={close()}/>
  } else if not @listed.is_empty() {
    <ReadyDialog listed={@listed} on.confirm={await confirm(value)} on.close={close()}/>
  }
}

view ReadyDialog(listed: List<DeskEntry>, on.confirm: Remark, on.close) {
  live requests = listed.size.with_noun("request", "requests")

  <FormDialog title="Clear all that are ready?" on.close={on.close()}>
    <form on.submit={await on.confirm(form)}>
      <DialogList tabindex="0" aria-label="Requests that would be cleared">
        for i, entry in listed key i {
          <li><div>"{entry.screening.event} " <small>{facts(entry)}</small></div></li>
        }
      </DialogList>
      <LongField label="Message to every student, if any" name="value"/>
      <ConfirmButtons label="Clear {@requests}" on.back={on.close()}/>
    </form>
  </FormDialog>
}

view OutcomeDialog(listed: List<DeskEntry>, outcome: Outcome, on.close) {
  <ReportDialog
    title="{outcome.cleared.with_noun("request was", "requests were")} cleared"
    on.close={on.close()}
  >
    if outcome.left.is_empty() {
      <p>"None was left."</p>
    } else {
      <p class="alert warning">
        "{outcome.left.size.with_noun("was left as it is", "were left as they are")}."
      </p>
      <DialogList tabindex="0" aria-label="Requests that were left">
        for left in outcome.left {
          entry = listed[left.position]
          <li>
            <div>
              <a href="/films/{entry.screening.film_id}/screenings/{entry.screening.number}">
                {entry.screening.event}
              </a>
              " "
              <small>"{facts(entry)} "</small>
              <p>{left.reason}</p>
            </div>
          </li>
        }
      </DialogList>
    }
  </ReportDialog>
}

fn facts(entry: DeskEntry) -> Text {
  "{entry.film_title}, by {entry.student} · {wording.occasion(entry.screening.occasion)}"
}
