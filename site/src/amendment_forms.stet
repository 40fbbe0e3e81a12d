// The dialogs in which an adviser corrects or withdraws an agreement.
import calls { Edit }
import editing { Draft }
import form_state
import ../../share/details { Terms }
import ../../src/agreements { ShownAgreement }
import ../../src/amendments { Preview }
import ../../src/model/agreement { Amendment }
import ./layout { FormButtons, FormDialog }
import ./list_dialogs { ConfirmButtons, DialogList }
import ./permission_forms { TermsFields }
import ./terms_facts { TermsFacts }
import ./wording

// What the adviser wants done to the terms that they saw.
data Proposal { seen: Terms, wanted: Amendment }

pub view AmendButtons(agreement: ShownAgreement) {
  // While it's being corrected, the agreement's revision when that began.
  var editing_since: Int? = none

  // This doesn't follow other people's changes, so what's confirmed is what was read.
  var reviewed: (Proposal, Preview)? = none

  fn look_ahead(proposal: Proposal) {
    preview = await Server.amendments.preview(agreement.id, proposal.seen, proposal.wanted)
    @reviewed = (proposal, preview)
  }

  fn confirm(proposal: Proposal, preview: Preview) {
    ShownAgreement { id, revision, .. } = preview.agreement
    shown = preview.reopenings.map(it => copy it.id)
    await Server.amendments.confirm(id, revision, preview.amendment, shown) catch refusal {
      if refusal.code == "changed_elsewhere" { await look_ahead(proposal) }
      fail refusal
    }

    (@reviewed, @editing_since) = (none, none)
  }

  if not agreement.is_withdrawn {
    <div class="row">
      <button on.click={@editing_since = agreement.revision}>"Correct terms"</button>
      <button on.click={await look_ahead(Proposal { seen: agreement.terms, wanted: :withdraw })}>
        "Withdraw agreement"
      </button>
    </div>
  }
  if @editing_since is not none {
    <TermsEditor
      agreement={agreement}
      on.review={await look_ahead(value)}
      on.close={@editing_since = none}
    />
  }
  if @reviewed is some((proposal, preview)) {
    <PreviewDialog
      preview={preview}
      has_changed={@editing_since is some(revision) and revision != preview.agreement.revision}
      on.confirm={await confirm(proposal, preview)}
      on.close={@reviewed = none}
    />
  }
}

view TermsEditor(agreement: ShownAgreement, on.review: Proposal, on.close) {
  var draft = Draft.of(agreement.terms)

  // Taking an Edit has the form point out what someone else has changed meanwhile, if the page has
  // heard of that. If it hasn't, the preview does.
  fn review(change: Edit<Terms>) {
    late = form_state.for_later(change)
    await on.review(Proposal { seen: late.was, wanted: :correct(late.now) })
  }

  <FormDialog title="Correct {agreement.name}" on.close={on.close()}>
    <form edits={edit @draft} key={agreement.id} on.submit={await review(form)}>
      <TermsFields terms={edit @draft}/>
      <p class="muted">
        "This is for every item that has it. You'll see what it would reopen first."
      </p>
      <FormButtons label="Review" on.cancel={on.close()}/>
    </form>
  </FormDialog>
}

view PreviewDialog(preview: Preview, has_changed: Bool, on.confirm, on.close) {
  live verb = if preview.amendment is :withdraw { "Withdraw" } else { "Correct" }
  live count = preview.reopenings.size

  <FormDialog title="{@verb} {preview.agreement.name}?" on.close={on.close()}>
    <form on.submit={await on.confirm()}>
      if has_changed {
        <p class="alert warning" role="alert">
          "The agreement has changed since you began. This corrects just the fields that you changed."
        </p>
      }
      <div class="terms">
        <p class="eyebrow">"As it stands"</p><TermsFacts terms={preview.agreement.terms}/>
      </div>
      match preview.amendment {
        :correct(terms) => <div class="terms">
          <p class="eyebrow">"As corrected"</p><TermsFacts terms={terms}/>
        </div>
        :withdraw => <p>"It comes off every item that has it, and can't be brought back."</p>
      }
      if @count == 0 {
        <p class="alert">"No screening would be reopened."</p>
      } else {
        <p class="alert warning">
          "{@count.with_noun("cleared screening", "cleared screenings")} would be reopened."
        </p>
        <DialogList class="compact" tabindex="0" aria-label="Screenings that would be reopened">
          for it in preview.reopenings key "{it.id.film_id}/{it.id.number}" {
            <li>
              <div>
                "{it.film_title}, by {it.student} "
                <small>"{it.event} · {wording.occasion(it.occasion)}"</small>
              </div>
            </li>
          }
        </DialogList>
      }
      <ConfirmButtons
        label="{@verb} it"
        is_destructive={preview.amendment is :withdraw}
        on.back={on.close()}
      />
    </form>
  </FormDialog>
}
