import server/scenarios { Checkpoint, checkpoint, set_peer, wait }
import ./decisions { ready_to_clear, send_clear, send_decline }
import ./items { add_item }
import ./main { play }
import ./screenings { request, spring_festival }
import ./notes

with scenarios

// The first line of each mail that has been sent to Ann.
fn anns_mail(since: Checkpoint) -> List<Text> {
  wait(10s)
  since.outgoing_calls("MAIL ann@example.com").map(sent => Text(sent.body.lines()[0]))
}

test "a student is mailed about each decision and reopening, and nothing else" {
  play(() => {
    ((ann, adviser, film), since) = (ready_to_clear(), checkpoint())
    send_decline(adviser, film, "Too soon.")
    wait(10s)
    send_clear(adviser, film)
    wait(10s)
    adviser.send(Server.notes.add(film, none, "They want 400."))
    for title in ["Harbor", "Poster"] { add_item(ann, film, title) }
    expect anns_mail(since) == [
      "The rights adviser has declined your screening at Nuit Courte.",
      "The rights adviser has cleared your screening at Nuit Courte.",
      "Your film is no longer cleared for Nuit Courte, and needs a new decision.",
    ]
  })
}

test "a line break in an event's name doesn't stop the mail" {
  play(() => {
    ((ann, adviser, film), since) = (ready_to_clear(), checkpoint())
    number = request(ann, film, "Nuit\r\nBcc: eve@example.com", spring_festival())
    send_clear(adviser, film, number: number)
    expect anns_mail(since).size == 1
  })
}

test "a Cleared that was held up isn't sent once the screening has been reopened" {
  play(() => {
    (ann, adviser, film) = ready_to_clear()
    set_peer("smtp", :down)
    send_clear(adviser, film)
    wait(1m)
    add_item(ann, film, "Harbor")
    since = checkpoint()
    set_peer("smtp", :ok)
    wait(30m)
    expect anns_mail(since)
      == ["Your film is no longer cleared for Nuit Courte, and needs a new decision."]
  })
}
