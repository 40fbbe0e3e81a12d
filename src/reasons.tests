// Why a clearance is said to be reopened, when it already had a gap.
import server/scenarios
import ../share/details { Terms }
import ./helpers/agreement_calls { amend }
import ./helpers/casts { School, settled }
import ./helpers/clock { with_fast_clock }
import ./helpers/film_calls { add_item, permit, report }
import ./helpers/mailbox { mail_to, wait_for_mail }
import ./helpers/samples { scope, tern_terms }
import ./main { play }

with scenarios

test "a reopening that finds an older gap names that, and not what was changed" {
  play(() => {
    (school, since) = settled()
    School { ann, rita, tide, tern, .. } = school
    with_fast_clock(() => add_item(ann, tide, "Harbor"))
    expect school.statuses() == [:cleared, :cleared]
    each(
      permit(rita, tide, 0, scope([:france])),
      amend(rita, tern, :correct(Terms { ..tern_terms(), grantor: "Tern Music" })),
    )

    reason = "No permission covers “Harbor” for it."
    expect school.statuses() == [:reopened, :cleared] and report(ann, tide).remark == reason
    wait_for_mail()
    expect mail_to("ann", since).map(it => Text(it.body.lines()[2])) == [reason]
  })
}
