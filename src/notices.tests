import server/scenarios { Checkpoint, checkpoint, kill, last_as_reply, start, wait }
import ./cast { assemble, order }
import ./main { play }
import ./shop

with scenarios

fn only_mail_to_ann(since: Checkpoint) -> Text {
  wait(1m)
  sent = since.outgoing_calls("MAIL ann@example.com")
  expect sent.size == 1
  Text(last_as_reply(sent).body)
}

test "a customer is mailed once their piece has passed, without the master's remarks" {
  play(() => {
    cast = assemble()
    (stool, since) = (order(cast.ann, "Stool"), checkpoint())
    cast.step(cast.lena, stool, :finish)
    cast.step(cast.master, stool, :send_back, "It wobbles.")
    cast.step(cast.lena, stool, :finish)
    cast.step(cast.master, stool, :pass, "Only just.")
    cast.step(cast.master, stool, :hand_over)
    text = only_mail_to_ann(since)
    expect text.contains("made by lena") and text.contains("18.50")
    expect not text.contains("wobbles") and not text.contains("Only just")
  })
}

test "a customer is told why the master canceled, even if the server stops at once" {
  play(() => {
    cast = assemble()
    (stool, since) = (order(cast.ann, "Stool"), checkpoint())
    cast.step(cast.master, stool, :cancel, "We're out of beech.")
    kill()
    start([])
    wait(1m)
    expect last_as_reply(since.outgoing_calls("MAIL ann@example.com")).contains("out of beech")
  })
}

test "the mail about a cancellation gives the reason, and no earlier remark or apprentice" {
  play(() => {
    cast = assemble()
    (stool, since) = (order(cast.ann, "Stool"), checkpoint())
    cast.step(cast.lena, stool, :finish)
    cast.step(cast.master, stool, :send_back, "It wobbles.")
    cast.step(cast.master, stool, :reassign, "She can't manage it.")
    cast.step(cast.master, stool, :cancel, "No beech.")
    text = only_mail_to_ann(since)
    expect text.contains("No beech.")
    for secret in ["wobbles", "manage", "lena", "jonas"] { expect not text.contains(secret) }
  })
}

test "a customer isn't mailed about their own cancellation, or about another's order" {
  play(() => {
    cast = assemble()
    (anns, masters, since) = (order(cast.ann, "Stool"), order(cast.master, "Stool"), checkpoint())
    cast.ann.send(Server.shop.cancel(anns))
    cast.step(cast.master, masters, :cancel, "No beech.")
    wait(1m)
    expect since.outgoing_calls("MAIL {each("ann", "master")}@example.com").is_empty()
  })
}
