// The dialogs in which an adviser corrects or withdraws an agreement.
import calls { Edit }
import editing { Draft }
import form_state
import ../../share/details { Terms }
import ../../src/agreements { ShownAgreement }
import ../../src/amendments { Preview }
import ../../src/model/agreement { Amendment }
import ./layout { FormButtons, FormDialog }
import ./permission_forms { TermsFields }
import ./permission_row { TermsFacts }
import ./wording

pub view AmendButtons(agreement: ShownAgreement) {
  var is_editing = false

  // This doesn't follow other people's changes, so what's confirmed is what was read.
  var preview: Preview? = none

  fn look_ahead(amendment: Amendment) {
    @preview = await Server.amendments.preview(agreement.id, amendment)
  }

  fn confirm(seen: Preview) {
    ShownAgreement { id, revision, .. } = seen.agreement
    shown = seen.reopenings.map(it => copy it.id)
    await Server.amendments.confirm(id, revision, seen.amendment, shown) catch refusal {
      if refusal.code == "changed_elsewhere" { await look_ahead(seen.amendment) }
      fail refusal
    }

    (@preview, @is_editing) = (none, false)
  }

  if not agreement.is_withdrawn {
    <div class="row">
      <button on.click={@is_editing = true}>"Correct terms"</button>
      <button on.click={await look_ahead(:withdraw)}>"Withdraw agreement"</button>
    </div>
  }
  if @is_editing {
    <TermsEditor
      agreement={agreement}
      on.review={await look_ahead(:correct(value))}
      on.close={@is_editing = false}
    />
  }
  if @preview is some(preview) {
    <PreviewDialog
      preview={preview}
      on.confirm={await confirm(preview)}
      on.close={@preview = none}
    />
  }
}

view TermsEditor(agreement: ShownAgreement, on.review: Terms, on.close) {
  var draft = Draft.of(agreement.terms)

  // Taking an Edit has the form point out what someone else has changed meanwhile.
  fn review(change: Edit<Terms>) { await on.review(form_state.typed(change)) }

  <FormDialog title="Correct {agreement.name}" on.close={on.close()}>
    <form edits={edit @draft} key={agreement.id} on.submit={await review(form)}>
      <TermsFields terms={edit @draft}/>
      <p class="muted">
        "This is for every item that has it. You'll see what it would reopen first."
      </p>
      <FormButtons label="Review" on.cancel={on.close()}/>
    </form>
  </FormDialog>
}

view PreviewDialog(preview: Preview, on.confirm, on.close) {
  live verb = if preview.amendment is :withdraw { "Withdraw" } else { "Correct" }
  live count = preview.reopenings.size

  <FormDialog title="{@verb} {preview.agreement.name}?" on.close={on.close()}>
    <form on.submit={await on.confirm()}>
      <div class="terms">
        <p class="eyebrow">"As it stands"</p><TermsFacts terms={preview.agreement.terms}/>
      </div>
      match preview.amendment {
        :correct(terms) => <div class="terms">
          <p class="eyebrow">"As corrected"</p><TermsFacts terms={terms}/>
        </div>
        :withdraw => <p>"It comes off every item that has it, and can't be brought back."</p>
      }
      if @count == 0 {
        <p class="alert">"No screening would be reopened."</p>
      } else {
        <p class="alert warning">
          "{@count.with_noun("cleared screening", "cleared screenings")} would be reopened."
        </p>
        <ul class="list reopenings" tabindex="0" aria-label="Screenings that would be reopened">
          for it in preview.reopenings key "{it.id.film_id}/{it.id.number}" {
            <li>
              <div>
                "{it.film_title}, by {it.student} "
                <small>"{it.event} · {wording.occasion(it.occasion)}"</small>
              </div>
            </li>
          }
        </ul>
      }
      <footer>
        <button type="button" on.click={on.close()}>"Go back"</button>
        <button class={if preview.amendment is :withdraw { "danger" } else { "primary" }}>
          "{@verb} it"
        </button>
      </footer>
    </form>
  </FormDialog>
}
