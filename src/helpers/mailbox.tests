// The mail that the server has sent. Scenes read it only through this file.
import server/scenarios { Checkpoint, becomes_true, last_as_reply, wait }

pub data Mail { sender: Text, to: Text, subject: Text, text: Text }

// A helper's `who` is either a whole address, or a name, which stands for one at example.com.
pub fn address_of(who: Str) -> Text {
  if who.has('@') { who } else { "{who}@example.com" }
}

// What they've been sent, after a minute in which anything that's due can go.
pub fn mail_to(who: Str, since: Checkpoint) -> List<Mail> {
  wait(1m)
  mail_so_far(who, since)
}

// This lets no time pass.
pub fn mail_so_far(who: Str, since: Checkpoint) -> List<Mail> {
  sent("MAIL {address_of(who)}", since)
}

// Like `mail_to`, but for everyone.
pub fn all_mail(since: Checkpoint) -> List<Mail> {
  wait(1m)
  sent("MAIL", since)
}

fn sent(prefix: Str, since: Checkpoint) -> List<Mail> {
  since.outgoing_calls(prefix).map(call => Mail {
    sender: call.header("from"),
    to: call.text.words().list()[1],
    subject: call.header("subject"),
    text: last_as_reply([call]).body,
  })
}

pub fn subjects(mail: [Mail]) -> List<Text> { mail.map(it => copy it.subject) }
pub fn recipients(mail: [Mail]) -> List<Text> { mail.map(it => copy it.to) }

// Fails unless there's exactly one mail.
pub fn only_text(mail: [Mail]) -> Text {
  expect mail.size == 1
  copy mail[0].text
}

// Returns the code in the newest mail to them, which starts with that or with a link that ends in
// it.
pub fn mailed_code(who: Str, since: Checkpoint) -> Text {
  expect becomes_true(20s, () => not mail_so_far(who, since).is_empty())
  mail = mail_so_far(who, since)
  line = copy mail[mail.size - 1].text.lines()[0]
  Text(line.cut('#').1 else line)
}
