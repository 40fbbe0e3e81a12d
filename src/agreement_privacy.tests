// What a student can learn through an agreement that their film shares with another's.
import server/scenarios { checkpoint }
import server/two_worlds
import ./agreements
import ./helpers/agreement_calls { amend, apply_to, record_agreement }
import ./helpers/casts { School, both_cleared }
import ./helpers/film_calls {
  ask_again, first_permission, history_lines, report, rescope, send_clear, shown_item,
  withdraw_permission, withdraw_request,
}
import ./helpers/mailbox { mail_to, wait_for_mail }
import ./helpers/samples { ending, scope, tern_terms }
import ./main { play }

with scenarios

test "nothing that a student gets shows an agreement's other uses, or other agreements" {
  set_time_limit(20m)
  two_worlds.run(play, worlds => {
    School { ann, rita, tide, kiln, tern, .. } = School()
    _ = worlds.secretly(owner: rita, outsiders: [ann], () => {
      apply_to(rita, tern, [shown_item(rita, kiln, 0)])
      send_clear(rita, kiln)
      amend(rita, tern, ending("2027-11-30"))
      amend(rita, tern, ending("2027-12-31"))
      rita.post_call(Server.agreements.record("Gull", tern_terms()))
    })

    apply_to(rita, tern, [
      shown_item(rita, tide, 0),
      shown_item(rita, kiln, 0),
      shown_item(rita, tide, 1),
    ])
    send_clear(rita, tide)
    amend(rita, tern, ending("2027-03-03"))
    amend(rita, tern, :withdraw)
    apply_to(rita, record_agreement(rita, "Auk"), [shown_item(rita, tide, 0)])

    // The outsider copies these calls, since it can't guess the numbers in them.
    permission = first_permission(ann, tide, 0)
    expect rescope(ann, permission, scope([:worldwide])) fails _
    expect withdraw_permission(ann, permission) fails _
    withdraw_request(ann, tide)
    ask_again(ann, tide)
  })
}

test "a student's history, reasons and mail name nothing of another film" {
  play(() => {
    since = checkpoint()
    School { ann, rita, tide, tern, .. } = both_cleared()
    wait_for_mail()
    amend(rita, tern, each(ending("2027-03-03"), :withdraw))
    wait_for_mail()
    mail = mail_to("ann", since).map(it => copy it.body)
    expect mail.count(it => it.contains("Tern 2027")) == 1
    for text in history_lines(ann, tide) + mail + [report(ann, tide).remark] {
      for secret in ["Kiln", "Ember", "Kyoto"] { expect not text.contains(secret) }
      expect not text.words().list().has("bo")
    }
  })
}
