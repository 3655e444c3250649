import calls { Edit, ExportCall, Seen }
import random
import server/scenarios {
  Checkpoint, PeerResponse, TestClient, checkpoint, day, kill, listen_at, set_peer, start, wait,
  write,
}
import ./account { UserName }
import ./helpers/accounts { id_of, invited, joined, signed_in }
import ./helpers/cast {
  ask, assemble, fill_lenas_bench, FullShop, order, see_through, seen_for_waiting_list, step_call,
}
import ./helpers/mailbox { all_mail, Mail, mail_so_far, mail_to, only_text, recipients, subjects }
import ./main { play }
import ./model/catalog { Description }
import ./model/order as stages { Stage, Step }
import ./people
import ./products
import ./setup
import ./shop
import ./workshop

with scenarios

test "a customer is mailed once their piece has passed, without the master's remarks" {
  play(() => {
    cast = assemble()
    (stool, since) = (order(cast.ann, "Stool"), checkpoint())
    cast.step(cast.lena, stool, :finish)
    cast.step(cast.master, stool, :send_back, "It wobbles.")
    cast.step(cast.lena, stool, :finish)
    cast.step(cast.master, stool, :pass, "Only just.")
    wait(1m)
    cast.step(cast.master, stool, :hand_over)
    text = only_text(mail_to("ann", since))
    expect text.contains("made by lena") and text.contains("18.50")
    expect not text.contains("wobbles") and not text.contains("Only just")
  })
}

test "a customer is told why the master canceled, even if the server stops at once" {
  play(() => {
    cast = assemble()
    (stool, since) = (order(cast.ann, "Stool"), checkpoint())
    cast.step(cast.master, stool, :cancel, "We're out of beech.")
    kill()
    start([])
    expect mail_to("ann", since).last()?.text.contains("out of beech") == true
  })
}

test "the mail about a cancellation gives the reason, and no earlier remark or apprentice" {
  play(() => {
    cast = assemble()
    (stool, since) = (order(cast.ann, "Stool"), checkpoint())
    cast.step(cast.lena, stool, :finish)
    cast.step(cast.master, stool, :send_back, "It wobbles.")
    cast.step(cast.master, stool, :reassign, "She can't manage it.")
    cast.step(cast.master, stool, :cancel, "No beech.")
    text = only_text(mail_to("ann", since))
    expect text.contains("No beech.")
    for secret in ["wobbles", "manage", "lena", "jonas"] { expect not text.contains(secret) }
  })
}

test "a customer isn't mailed about their own cancellation, or about another's order" {
  play(() => {
    cast = assemble()
    (anns, masters, since) = (order(cast.ann, "Stool"), order(cast.master, "Stool"), checkpoint())
    cast.ann.send(Server.shop.cancel(anns))
    cast.step(cast.master, masters, :cancel, "No beech.")
    expect mail_to(each("ann", "master"), since).is_empty()
  })
}

test "a customer whose saved address has an umlaut in its domain is mailed there" {
  play(() => {
    cast = assemble()
    start(["ADMIN_EMAIL=otto@müller.de"])
    (stool, since) = (order(signed_in("otto@müller.de"), "Stool"), checkpoint())
    cast.step(cast.master, stool, :cancel, "No beech.")
    expect recipients(all_mail(since)) == ["otto@xn--mller-kva.de"]
  })
}

// ## After an outage

const in_the_workshop = "Your order is in the workshop"
const ready = "Your order is ready"
const canceled = "Your order has been canceled"
const declined = "Your request has been declined"

data Outage { shop: FullShop, cy: TestClient, since: Checkpoint }

// Ann has ordered a stool, Cy has asked for a shelf, and then the relay goes down.
fn begin_outage(fault: PeerResponse = :down) -> Outage {
  (shop, cy) = (fill_lenas_bench("Kitchen stool"), joined("cy"))
  _ = ask(cy, "Wall shelf")
  set_peer("smtp", fault)
  Outage { shop, cy, since: checkpoint() }
}

// Ann cancels, so that Cy's request becomes an order. Returns its id, ten minutes later.
fn Outage.serve_cy(self) -> Text {
  @shop.ann.send(Server.shop.cancel(@shop.anns))
  wait(10m)
  copy @cy.send(Server.shop.my_orders())[0].id
}

fn end_outage() {
  set_peer("smtp", :ok)
  wait(day)
}

test "a customer whose order was canceled meanwhile is only told that" {
  play(() => {
    outage = begin_outage()
    master = outage.shop.master
    master.send(step_call(master, outage.serve_cy(), :cancel, "No spruce left"))
    wait(1m)
    end_outage()
    mail = mail_so_far("cy", outage.since)
    expect subjects(mail) == [canceled] and only_text(mail).contains("No spruce left")
  })
}

test "they're told nothing if they canceled it, or if it was canceled with their account" {
  play(() => {
    outage = begin_outage()
    (master, shelf) = (outage.shop.master, outage.serve_cy())
    if each(true, false) {
      outage.cy.send(Server.shop.cancel(shelf))
    } else {
      _ = master.send(Server.people.disable_and_cancel(id_of(master, "cy"), "No spruce left"))
      master.send(Server.people.set_disabled(id_of(master, "cy"), false))
    }

    wait(1m)
    end_outage()
    expect mail_so_far("cy", outage.since).is_empty()
  })
}

test "a customer whose piece passed meanwhile is only told that it's ready, unless they have it" {
  play(() => {
    (outage, is_handed_over) = (begin_outage(), each(false, true))
    (master, shelf) = (outage.shop.master, outage.serve_cy())
    see_through(master, outage.shop.lena, shelf)
    if is_handed_over { master.send(step_call(master, shelf, :hand_over)) }
    end_outage()
    expect subjects(mail_so_far("cy", outage.since)) == if is_handed_over { [] } else { [ready] }
  })
}

test "a piece that was sent back meanwhile is still in the workshop" {
  play(() => {
    outage = begin_outage()
    (master, lena, shelf) = (outage.shop.master, outage.shop.lena, outage.serve_cy())
    lena.send(step_call(master, shelf, :finish))
    master.send(step_call(master, shelf, :send_back, "It sags."))
    wait(50m)
    end_outage()
    expect only_text(mail_to("cy", outage.since)).trim()
      == "Your wait is over: your order, Wall shelf, is now in the workshop. We'll email you when it's ready, and you pay €19.00 for the materials when you collect it. You can cancel until the work begins."

    see_through(master, lena, shelf)
    expect subjects(mail_to("cy", outage.since)) == [in_the_workshop, ready]
  })
}

test "a decline isn't mailed to a former master, or to someone who was disabled meanwhile" {
  play(() => {
    master = fill_lenas_bench("Kitchen stool").master
    (otto, otto_id) = invited("otto", :master)
    requests = [otto, joined("cy"), joined("bo")].map(customer => ask(customer, "Wall shelf"))
    master.send(Server.people.set_role(otto_id, :customer))

    since = checkpoint()
    set_peer("smtp", :down)
    for id in requests { master.send(Server.workshop.decline(id, "No spruce left")) }
    master.send(Server.people.set_disabled(id_of(master, "cy"), true))
    wait(1m)
    end_outage()
    expect ["otto", "cy", "bo"].map(name => subjects(mail_so_far(name, since)))
      == [[], [], [declined]]
    expect only_text(mail_so_far("bo", since)).trim().lines() == [
      "We're sorry, but we've had to take your request, Wall shelf, off the waiting list. You owe nothing.",
      "",
      "No spruce left",
    ]
  })
}

test "mail still comes after a long weekend, or after 13 days and a restart" {
  play(() => {
    outage = begin_outage()
    see_through(outage.shop.master, outage.shop.lena, outage.shop.anns)
    wait(80h)
    if each(false, true) {
      start([])
      wait(day * 13 - 80h)
    }

    end_outage()
    expect subjects(mail_so_far("ann", outage.since)) == [ready]
    expect subjects(mail_so_far("cy", outage.since)) == [in_the_workshop]
  })
}

// ## Whatever happens to the orders and the relay

// A plain model of one of Cy's orders. `told` has the subjects that he has been sent.
data Followed {
  name: Text,
  stage: Stage = :queued,
  is_own_cancel: Bool = false,
  told: List<Text> = [],
}

// The one mail that would be true now, if any.
fn Followed.due(self) -> Str? {
  match @stage {
    :queued | :started | :finished | :sent_back => in_the_workshop
    :passed => ready
    :canceled if not @is_own_cancel => canceled
    :canceled | :collected => none
  }
}

// Judges the mail that Cy has been sent since `since`, while nothing else happened.
fn judge_mail(edit orders: List<Followed>, since: Checkpoint, maker: Str, collection: Str) {
  for Mail { subject, text, .. } in mail_so_far("cy", since) {
    edit about = orders[orders.find_where(it => text.contains(it.name)) else panic("it names one")]
    expect about.due() == subject and not about.told.has(subject)
    if subject == ready {
      expect text.contains("made by {maker} ") and text.contains(collection)
    }

    about.told.push(subject)
  }
}

test "each mail is true when it's sent, and each that stays true is sent once" {
  set_time_limit(3m)
  var rng = random.new(each(0..8))
  draws = List.filled_by(50, _ => (rng.below(12), rng.below(60)))
  play(() => {
    FullShop { master, lena, lena_id, ann, anns } = fill_lenas_bench("Kitchen stool")
    cy = joined("cy")

    // The bench has room for one, so each of these becomes an order as the one before leaves it.
    names: List<Text> = [
      "Wall shelf", "Bread board", "Tool tote", "Picture frame", "Dovetailed box",
    ]
    for name in names { _ = ask(cy, name) }
    var orders: List<Followed> = [Followed { name: names[0] }]
    var maker = UserName("lena"), collection = Description("")
    var since = checkpoint()
    set_peer("smtp", :down)
    ann.send(Server.shop.cancel(anns))
    for number, (move, pick) in draws {
      wait(Duration.from_ms(1_000 + pick * pick * 200), jumps: 10)
      judge_mail(edit orders, since, maker, collection)
      since = checkpoint()

      ids = cy.send(Server.shop.my_orders()).reversed().map(it => copy it.id)
      at = if pick % 4 == 0 { pick / 4 % orders.size } else { orders.size - 1 }
      match move {
        0 => set_peer("smtp", :ok)
        1 => set_peer("smtp", :down, optional: true)
        2 => start([])
        3 => {
          maker = master.send(Server.people.correct_name(lena_id, Edit.of(maker, "Lena {number}")))
          collection =
            master.send(Server.setup.set_collection(Edit.of(collection, "Door {number}.")))
        }
        4 if orders[at].stage is :queued => {
          cy.send(Server.shop.cancel(ids[at]))
          orders[at] = Followed { ..orders[at], stage: :canceled, is_own_cancel: true }
        }
        else => {
          steps =
            Step.all.filter(it => it is not :reassign and orders[at].stage.after(it) is not none)
          if steps.is_empty() { continue }
          step = steps[(move + pick) % steps.size]
          call = step_call(master, ids[at], step, "A remark.")
          if step is :start | :finish { lena.send(call) } else { master.send(call) }
          orders[at].stage = orders[at].stage.after(step) else panic("it may be taken")
        }
      }

      if orders.size < names.size and not orders.any(it => it.stage.is_open()) {
        orders.push(Followed { name: names[orders.size] })
      }
    }

    end_outage()
    judge_mail(edit orders, since, maker, collection)
    for followed in orders {
      if followed.due() is some(subject) { expect followed.told.last() == subject }
    }
  })
}

test "every kind of mail about an order or a request outlasts any outage of up to 14 days" {
  set_time_limit(2m)
  fault = each(PeerResponse.down, PeerResponse.drop, PeerResponse.stall)
  (length, restarts) = each((day * 5, true), (day * 14, false), (day * 14, true))
  play(() => {
    (di, ed, flo) = (joined("di"), joined("ed"), joined("flo"))
    outage = begin_outage(fault)
    FullShop { master, lena, ann, anns, .. } = outage.shop
    (_, refused, _) = (ask(di, "Bread board"), ask(ed, "Picture frame"), ask(flo, "Tool tote"))
    tote = copy seen_for_waiting_list(ann, "Tool tote").value.id

    master.send(Server.workshop.decline(refused, "No walnut."))
    master.send(Server.products.remove(tote, Seen.of(master.send(Server.products.one(tote)))))
    see_through(master, lena, anns)
    shelf = copy outage.cy.send(Server.shop.my_orders())[0].id
    master.send(step_call(master, shelf, :cancel, "No spruce."))
    wait(length / 2)
    if restarts { start([]) }
    wait(length / 2)

    back = checkpoint()
    end_outage()
    expect ["ann", "cy", "di", "ed", "flo"].map(name => subjects(mail_so_far(name, back)))
      == [[ready], [canceled], [in_the_workshop], [declined], [declined]]
  })
}

// ## A slow relay, which the test plays by hand

// Cy's request becomes an order, and the relay takes that mail up to the command DATA. Returns the
// master, and their call to cancel the order.
fn begin_slow_mail() -> (TestClient, ExportCall<()>) {
  (shop, cy) = (fill_lenas_bench("Kitchen stool"), joined("cy"))
  _ = ask(cy, "Wall shelf")
  start(["SMTP=127.0.0.1:2525"])
  listen_at("first", 2525)
  shop.ann.send(Server.shop.cancel(shop.anns))
  answer_up_to_data("first")
  shelf = copy cy.send(Server.shop.my_orders())[0].id
  (shop.master, step_call(shop.master, shelf, :cancel, "No spruce left"))
}

fn answer(connection: Str, line: Str) -> Text {
  write(connection, "{line}\r\n", 5s).map(reply => copy reply.body).join("")
}

fn answer_up_to_data(connection: Str) {
  for line in ["220 relay", "250 relay", "250 ok"] { _ = answer(connection, line) }
  expect answer(connection, "250 ok").starts_with("DATA")
}

// A relay discards a mail that doesn't end with a lone dot.
fn is_whole(mail: Str, subject: Str) -> Bool {
  mail.contains(subject) and mail.ends_with("\r\n.\r\n")
}

test "a mail that becomes untrue on its way to the relay is never completed" {
  play(() => {
    (master, canceling) = begin_slow_mail()
    master.send(canceling)
    expect not is_whole(answer("first", "354 go on"), in_the_workshop)
  })
}

test "a later mail waits until the relay has accepted the one before" {
  play(() => {
    (master, canceling) = begin_slow_mail()
    expect is_whole(answer("first", "354 go on"), in_the_workshop)
    listen_at("second", 2525)
    master.send(canceling)
    expect answer("second", "220 relay") == ""

    _ = (answer("first", "250 ok"), answer("first", "221 bye"))
    answer_up_to_data("second")
    expect is_whole(answer("second", "354 go on"), canceled)
  })
}
