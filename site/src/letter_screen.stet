// A cleared screening as a page to print, for an event that asks for proof.
import icons { Icon }
import locale
import ../../share/details { ItemDetails, Terms }
import ../../share/verdicts { Finding }
import ../../src/screenings { ScreeningReport }
import ./layout { BackLink, Shell }
import ./terms_facts { Conditions, ScopeFacts }
import ./wording

data Credit { details: ItemDetails, is_cut: Bool, terms: Terms, under: Text? }

fn credits_for(findings: [Finding]) -> List<Credit>? {
  // A letter vouches for the whole film, so it has every item, with the permission that covers it.
  claim (result is none) == findings.any(it => it.verdict is :gap(_))
  claim if result is some(listed) {
    listed.size == findings.size and every i in 0..listed.size {
      listed[i].details == findings[i].details
        and listed[i].is_cut == findings[i].is_cut
        and findings[i].verdict == :covered(listed[i].terms, listed[i].under)
    }
  }

  var credits = List<Credit>()
  for finding in findings {
    :covered(terms, under) = finding.verdict else return none
    credits.push(Credit { details: finding.details, is_cut: finding.is_cut, terms, under })
  }

  credits
}

view LetterScreen(id: Text, number: Int) at "/films/{id}/screenings/{number}/letter" in Shell {
  live report = await Server.screenings.one(id, number)
  live is_cleared = @report.review.screening.status is :cleared
  live credits = credits_for(@report.findings)

  <title>"Clearance for {@report.review.film_title} at {@report.request.event}"</title>
  <div class="row screen-only">
    <BackLink to="/films/{id}/screenings/{number}" label={@report.request.event}/>
    if @is_cleared and @credits is not none {
      <button class="primary end" on.click={Window.print()}>
        <Icon name={icons.printer}/>
        "Print or save as PDF"
      </button>
    }
  </div>
  if not @is_cleared {
    <p class="empty">"This screening isn't cleared, so it has no letter."</p>
  } else if @credits is some(credits) {
    <Letter report={@report} credits={credits}/>
  } else {
    <p class="empty">"An item falls short, so there's no letter. Speak to the rights adviser."</p>
  }
}

view Letter(report: ScreeningReport, credits: List<Credit>) {
  live occasion = report.request.occasion

  <article class="card stack letter">
    <hgroup>
      <p class="eyebrow">"Letter of clearance"</p>
      <h1>{report.review.film_title}</h1>
      <p>"A film by {report.decided_for}"</p>
    </hgroup>
    <dl class="pairs">
      <dt>"Event"</dt><dd>{report.request.event}</dd>
      <dt>"Country"</dt><dd>{@occasion.territory.label}</dd>
      <dt>"Kind of showing"</dt><dd>{@occasion.showing.label}</dd>
      <dt>"Dates"</dt><dd>{wording.days(@occasion.first_day, @occasion.last_day)}</dd>
      if report.former_title is some(title) { <dt>"Cleared under the title"</dt><dd>{title}</dd> }
      <dt>"Cleared by"</dt>
      <dd>"{report.decided_by}, on {locale.moment_date(report.review.screening.since)}"</dd>
    </dl>
    if not report.remark.is_blank() { <blockquote class="typed">{report.remark}</blockquote> }
    <h2>"Borrowed items and their permissions"</h2>
    if credits.is_empty() { <p>"The film lists nothing borrowed."</p> }
    for i, credit in credits key i {
      <CreditRow credit={credit}/>
    }
    <small class="muted">
      "This is for the event and the items above alone. It lapses if an item is added to the film, or if a permission that it needs is withdrawn."
    </small>
  </article>
}

view CreditRow(credit: Credit) {
  Credit { details, is_cut, terms, under } = credit

  <div class="permission">
    <h3>
      "{details.medium.label}: {details.title}, by permission of {wording.source(terms, under)}"
    </h3>
    if is_cut { <p>"Cut from the film during the run."</p> }
    if not details.usage.is_blank() { <p class="muted typed">{details.usage}</p> }
    <ScopeFacts scope={terms.scope}/>
    <Conditions text={terms.conditions}/>
  </div>
}
