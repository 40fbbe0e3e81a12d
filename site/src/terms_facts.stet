// How a permission's or an agreement's terms are shown, in lists, dialogs and letters.
import icons { Icon }
import ../../share/coverage { Scope }
import ../../share/details { Terms }
import ./wording

// An agreement's terms, apart from any item.
pub view TermsFacts(terms: Terms) {
  <h4>"Permission from {terms.grantor}"</h4>
  <ScopeFacts scope={terms.scope}/>
  <Conditions text={terms.conditions}/>
}

pub view ScopeFacts(scope: Scope) {
  <ul class="facts">
    <li><Icon name={icons.globe}/>{wording.territories(scope.territories)}</li>
    <li><Icon name={icons.projector}/>{wording.showings(scope.showings)}</li>
    <li><Icon name={icons.calendar}/>{wording.period(scope)}</li>
  </ul>
}

pub view Conditions(text: Str) {
  if not text.is_blank() { <p class="conditions typed">"Conditions: {text}"</p> }
}
