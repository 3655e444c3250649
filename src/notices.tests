import server/scenarios {
  Checkpoint, TestClient, checkpoint, day, kill, last_as_reply, set_peer, start, wait,
}
import ./account { joined }
import ./cast { ask, assemble, fill_lenas_bench, FullShop, mail_to, order, see_through, step_call }
import ./main { play }
import ./people { id_of }
import ./shop

with scenarios

fn only_mail_to_ann(since: Checkpoint) -> Text {
  wait(1m)
  sent = since.outgoing_calls("MAIL ann@example.com")
  expect sent.size == 1
  Text(last_as_reply(sent).body)
}

test "a customer is mailed once their piece has passed, without the master's remarks" {
  play(() => {
    cast = assemble()
    (stool, since) = (order(cast.ann, "Stool"), checkpoint())
    cast.step(cast.lena, stool, :finish)
    cast.step(cast.master, stool, :send_back, "It wobbles.")
    cast.step(cast.lena, stool, :finish)
    cast.step(cast.master, stool, :pass, "Only just.")
    cast.step(cast.master, stool, :hand_over)
    text = only_mail_to_ann(since)
    expect text.contains("made by lena") and text.contains("18.50")
    expect not text.contains("wobbles") and not text.contains("Only just")
  })
}

test "a customer is told why the master canceled, even if the server stops at once" {
  play(() => {
    cast = assemble()
    (stool, since) = (order(cast.ann, "Stool"), checkpoint())
    cast.step(cast.master, stool, :cancel, "We're out of beech.")
    kill()
    start([])
    wait(1m)
    expect last_as_reply(since.outgoing_calls("MAIL ann@example.com")).contains("out of beech")
  })
}

test "the mail about a cancellation gives the reason, and no earlier remark or apprentice" {
  play(() => {
    cast = assemble()
    (stool, since) = (order(cast.ann, "Stool"), checkpoint())
    cast.step(cast.lena, stool, :finish)
    cast.step(cast.master, stool, :send_back, "It wobbles.")
    cast.step(cast.master, stool, :reassign, "She can't manage it.")
    cast.step(cast.master, stool, :cancel, "No beech.")
    text = only_mail_to_ann(since)
    expect text.contains("No beech.")
    for secret in ["wobbles", "manage", "lena", "jonas"] { expect not text.contains(secret) }
  })
}

test "a customer isn't mailed about their own cancellation, or about another's order" {
  play(() => {
    cast = assemble()
    (anns, masters, since) = (order(cast.ann, "Stool"), order(cast.master, "Stool"), checkpoint())
    cast.ann.send(Server.shop.cancel(anns))
    cast.step(cast.master, masters, :cancel, "No beech.")
    wait(1m)
    expect since.outgoing_calls("MAIL {each("ann", "master")}@example.com").is_empty()
  })
}

// ## After an outage

const in_the_workshop = "Your order is in the workshop"
const ready = "Your order is ready"
const canceled = "Your order has been canceled"

data Outage { shop: FullShop, cy: TestClient, since: Checkpoint }

// Ann has ordered a stool, Cy has asked for a shelf, and then the relay goes down.
fn begin_outage() -> Outage {
  (shop, cy) = (fill_lenas_bench("Kitchen stool"), joined("cy"))
  _ = ask(cy, "Wall shelf")
  set_peer("smtp", :down)
  Outage { shop, cy, since: checkpoint() }
}

// Ann cancels, so that Cy's request becomes an order. Returns its id, ten minutes later.
fn Outage.serve_cy(self) -> Text {
  @shop.ann.send(Server.shop.cancel(@shop.anns))
  wait(10m)
  copy @cy.send(Server.shop.my_orders())[0].id
}

fn end_outage() {
  set_peer("smtp", :ok)
  wait(day)
}

fn Outage.subjects(self, name: Str) -> List<Text> {
  @since.outgoing_calls("MAIL {name}@example.com").map(call => call.header("subject"))
}

test "a customer whose order was canceled meanwhile is only told that" {
  play(() => {
    outage = begin_outage()
    master = outage.shop.master
    master.send(step_call(master, outage.serve_cy(), :cancel, "No spruce left"))
    wait(1m)
    end_outage()
    expect outage.subjects("cy") == [canceled]
    expect mail_to("cy", outage.since)[0].contains("No spruce left")
  })
}

test "they're told nothing if they canceled it, or if it was canceled with their account" {
  play(() => {
    outage = begin_outage()
    (master, shelf) = (outage.shop.master, outage.serve_cy())
    if each(true, false) {
      outage.cy.send(Server.shop.cancel(shelf))
    } else {
      _ = master.send(Server.people.disable_and_cancel(id_of(master, "cy"), "No spruce left"))
      master.send(Server.people.set_disabled(id_of(master, "cy"), false))
    }

    wait(1m)
    end_outage()
    expect outage.subjects("cy") == []
  })
}

test "a customer whose piece passed meanwhile is only told that it's ready, unless they have it" {
  play(() => {
    (outage, is_handed_over) = (begin_outage(), each(false, true))
    (master, shelf) = (outage.shop.master, outage.serve_cy())
    see_through(master, outage.shop.lena, shelf)
    if is_handed_over { master.send(step_call(master, shelf, :hand_over)) }
    end_outage()
    expect outage.subjects("cy") == if is_handed_over { [] } else { [ready] }
  })
}

test "a piece that was sent back meanwhile is still in the workshop" {
  play(() => {
    outage = begin_outage()
    (master, lena, shelf) = (outage.shop.master, outage.shop.lena, outage.serve_cy())
    lena.send(step_call(master, shelf, :finish))
    master.send(step_call(master, shelf, :send_back, "It sags."))
    wait(50m)
    end_outage()
    expect mail_to("cy", outage.since).map(it => Text(it.trim())) == [
      "Your wait is over: your order, Wall shelf, is now in the workshop. We'll email you when it's ready, and you pay €19.00 for the materials when you collect it. You can cancel until the work begins.",
    ]

    see_through(master, lena, shelf)
    wait(1m)
    expect outage.subjects("cy") == [in_the_workshop, ready]
  })
}
