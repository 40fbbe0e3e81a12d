// Reads the mail that the server has sent since a checkpoint, oldest first.
import server/scenarios { Checkpoint, OutgoingCall, becomes_true, last_as_reply, wait }

// Mail goes a little after the change that queues it.
pub fn wait_for_mail() { wait(10s) }

pub fn mail_to(name: Str, since: Checkpoint) -> List<OutgoingCall> {
  since.outgoing_calls("MAIL {name.lower_ascii()}@example.com")
}

// The first line of each, which says what has become of a screening.
pub fn news_to(name: Str, since: Checkpoint) -> List<Text> {
  mail_to(name, since).map(it => Text(it.body.lines()[0]))
}

// Waits for the mail, and says how many Ann and Bo have had.
pub fn mail_counts(since: Checkpoint) -> (Int, Int) {
  wait_for_mail()
  (mail_to("ann", since).size, mail_to("bo", since).size)
}

// Waits for a mail, and returns the code in the newest. That starts with the code, or with a link
// that ends in it.
pub fn mailed_code(name: Str, since: Checkpoint) -> Text {
  expect becomes_true(20s, () => not mail_to(name, since).is_empty())
  line = copy last_as_reply(mail_to(name, since)).body.lines()[0]
  Text(line.cut('#').1 else line)
}
