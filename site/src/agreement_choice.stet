// Lets an adviser choose an agreement for one item, in place of typing a permission's terms.
import widgets/toasts
import ../../src/agreements { ShownAgreement }
import ../../src/items { ShownItem }
import ./layout { FormButtons }
import ./terms_facts { TermsFacts }

// `children` are drawn while none is chosen.
pub view AgreementChoice(item: ShownItem, on.close, children: view()) {
  live listed = Server.agreements.list()
  live in_force = (@listed else []).filter(it => not it.is_withdrawn)

  // These don't follow other people's changes, so the server can say what has changed.
  var seen_item = item
  var chosen: ShownAgreement? = none

  fn choose(id: Str) {
    @chosen = (@listed else []).first_where(it => it.id == id).map(it => copy it)
  }

  fn apply(agreement: ShownAgreement) {
    await Server.agreements.apply(agreement.id, agreement.revision, [@seen_item]) catch refusal {
      @seen_item = item
      choose(agreement.id)
      fail refusal
    }

    toasts.show("This item is under {agreement.name}.", kind: :success)
    on.close()
  }

  if not @in_force.is_empty() or @chosen is not none {
    <label class="agreement-choice">
      "Under an agreement"
      <select value={@chosen?.id else ""} on.change={choose(value)}>
        <option value="">"No, it has its own terms"</option>
        for agreement in @in_force { <option value={agreement.id}>{agreement.name}</option> }
      </select>
    </label>
  }
  if @chosen is some(chosen) {
    <form on.submit={await apply(chosen)}>
      <div class="terms"><TermsFacts terms={chosen.terms}/></div>
      <FormButtons label="Apply agreement" on.cancel={on.close()}/>
    </form>
  } else {
    children()
  }
}
