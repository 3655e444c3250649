import calls { Edit }
import random
import sim
import tasks
import test_tabs { browser_only, css, open_tab }
import server/scenarios {
  TestClient, anonymous, becomes_true, checkpoint, kill, set_peer, start, wait,
}
import ./account
import ./apprentices
import ./helpers/accounts { invited, join_by_form, joined, send_invitation, signed_in }
import ./helpers/cast {
  add_product, add_skill, ask, assemble, Cast, change_product, open_with_suggested_catalog, order,
  seen_offer, set_usual_limit, step_call,
}
import ./helpers/mailbox { mail_so_far, mail_to }
import ./main { play }
import ./model/catalog { Name }
import ./people
import ./pieces
import ./roles { Role }
import ./workshop

with scenarios

test "orders go to whoever gains the most, and each product closes once it's covered" {
  play(() => {
    cast = assemble()
    _ = order(cast.ann, "Box")  // They tie, and Lena was enrolled first.
    expect cast.queues() == [1, 0] and cast.on_offer() == ["Stool", "Box"]
    _ = order(cast.ann, "Stool")  // Jonas lacks both skills, and Lena only sawing.
    expect cast.queues() == [1, 1] and cast.on_offer() == ["Stool"]
    _ = (order(cast.ann, "Stool"), order(cast.ann, "Stool"))
    expect cast.queues() == [2, 2] and cast.on_offer() == ["Stool"]
    _ = order(cast.ann, "Stool")  // Only Lena still has to saw.
    expect cast.queues() == [3, 2] and cast.on_offer().is_empty()
  })
}

test "a product that's unlisted, or only needed by someone who is away, can't be ordered" {
  play(() => {
    cast = assemble()
    (stool, box) = (seen_offer(cast.ann, "Stool"), seen_offer(cast.ann, "Box"))
    change_product(cast.master, cast.stool, it => { it.is_listed = false })
    cast.master.send(Server.apprentices.set_away(cast.lena_id, true))
    _ = order(cast.ann, "Box")
    expect cast.queues() == [0, 1] and cast.on_offer().is_empty()
    expect cast.ann.send(Server.shop.place(each(stool, box), "")) fails e
      and e.message.contains("no longer on offer")

    cast.master.send(Server.apprentices.set_away(cast.lena_id, false))
    expect cast.on_offer() == ["Box"]
  })
}

test "a price that has changed has to be seen again, and doesn't affect earlier orders" {
  play(() => {
    cast = assemble()
    seen = seen_offer(cast.ann, "Stool")
    _ = order(cast.ann, "Stool")
    change_product(cast.master, cast.stool, it => { it.price = 40 })
    expect cast.ann.send(Server.shop.place(seen, "")) fails e and e.code == "changed_elsewhere"
    _ = order(cast.ann, "Stool")
    expect cast.ann.send(Server.shop.my_orders()).map(it => "{it.price}") == ["40.00", "18.50"]
  })
}

test "a visitor can look, but not order" {
  play(() => {
    _ = assemble()
    expect order(anonymous(), "Box") fails e and e.kind is :signed_out
  })
}

test "a customer may have five orders waiting, and the master any number" {
  play(() => {
    cast = assemble()
    _ = add_product(cast.master, "Shelf", 20, [add_skill(cast.master, "Planing", 10)])
    shelves = [1, 2, 3, 4, 5].map(_ => order(cast.ann, "Shelf"))
    cast.step(cast.lena, shelves[0], :finish)
    expect order(cast.ann, "Shelf") fails e and e.message.contains("You have 5 orders")
    cast.step(cast.master, shelves[0], :pass)
    _ = order(cast.ann, "Shelf")
    for _ in 0..6 { _ = order(cast.master, "Shelf") }
  })
}

test "ordering and canceling over and over is stopped until the next day" {
  play(() => {
    ann = assemble().ann
    for _ in 0..15 { ann.send(Server.shop.cancel(order(ann, "Box"))) }
    wait(23h)
    expect order(ann, "Box") fails e and e.message.contains("try again tomorrow")
    wait(1h)
    _ = order(ann, "Box")
  })
}

test "five people race for the last two boxes, and each apprentice gets one" {
  play(() => {
    cast = assemble()
    customers = ["bo", "cy", "di", "ed", "flo"].map(name => joined(name))
    ordering = Server.shop.place(seen_offer(cast.ann, "Box"), "")
    replies = simulate(
      only: [],
      () => tasks.map_index(customers.size, i => customers[i].post_call(ordering)),
    )
    expect replies.count(reply => reply.status() == 200) == 2
    expect replies.count(reply => reply.contains("no longer on offer")) == 3
    expect cast.queues() == [1, 1]
  })
}

test "an order is saved once, even if the server crashes or its disk fails" {
  play(() => {
    cast = assemble()
    ordering = Server.shop.place(seen_offer(cast.ann, "Box"), "")
    same_call = cast.ann.with_header("idempotency-key", "first-order")
    _ = simulate(() => same_call.post_call(ordering))
    _ = same_call.send(ordering)
    kill()
    start([])
    expect cast.ann.send(Server.shop.my_orders()).size == 1 and cast.queues() == [1, 0]
  })
}

// What a call allocates stands for its work, and is the same on every machine.
test "the shop and the catalog don't read every order again for each product" {
  play(() => {
    cast = assemble()
    _ = add_product(cast.master, "Shelf", 20, [add_skill(cast.master, "Planing", 99)])
    for _ in 0..100 { _ = order(cast.master, "Shelf", "In oak. ".repeat(60)) }
    (user, call) = each((anonymous(), "/_calls/shop/front"), (cast.master, "/_calls/products/list"))

    for_three = sim.bytes_allocated(() => { expect user.post(call, "\{}").status() == 200 })
    for i in 0..27 { _ = add_product(cast.master, "Crate {i}", 5, [cast.gluing]) }
    for_thirty = sim.bytes_allocated(() => { expect user.post(call, "\{}").status() == 200 })
    expect for_thirty < 3 * for_three
  })
}

// ## Through the page

test "a visitor picks a product, joins, orders it and sees their order" with test_tabs {
  play(() => {
    _ = assemble()
    tab = open_tab("/")
    expect tab.texts(css(".cards h3")) == ["Stool", "Box"]
    expect tab.texts(css(".price")) == ["€18.50", "€9.00"]
    tab.click("Order Stool")
    join_by_form(tab, "bo")
    tab.type(css("textarea"), "For a small child")
    tab.click("Order for €18.50")
    expect tab.address() == "/orders" and tab.texts(css(".slip h2")) == ["Stool"]
    expect tab.is_visible("For a small child")
      and tab.texts(css("[aria-current=step]")) == ["Ordered"]
  })
}

test "a product leaves an open screen as soon as others have covered it" with test_tabs {
  play(() => {
    cast = assemble()
    tab = open_tab("/")
    _ = (order(cast.ann, "Box"), order(cast.ann, "Box"))
    expect becomes_true(15s, () => tab.texts(css(".cards h3")) == ["Stool"])
  })
}

test "whoever orders the last box gets it, and someone who is too late is told" with test_tabs {
  play(() => {
    cast = assemble()
    _ = order(cast.ann, "Box")
    (slow, quick) =
      (joined("bo").open_tab("/products/{cast.box}"), cast.ann.open_tab("/products/{cast.box}"))
    slow.set_network(:late_request(2s))
    slow.click("Order for €9.00")
    quick.click("Order for €9.00")
    expect quick.address() == "/orders" and quick.count(css(".slip")) == 2
    expect becomes_true(5s, () => slow.has_text(css("body"), "Nothing has been ordered."))
  })
}

test "an order is placed once, whatever the network does" with test_tabs {
  play(() => {
    cast = assemble()
    tab = cast.ann.open_tab("/products/{cast.stool}")
    tab.set_network(each(:lost_request(1), :lost_reply(1), :repeat(5s)))
    tab.click("Order for €18.50")
    wait(45s)
    expect tab.count(css(".slip")) == 1 and cast.queues() == [1, 0]
  })
}

// ## Canceling

test "a customer cancels an order, and its product is offered again" with test_tabs {
  play(() => {
    cast = assemble()
    _ = (order(joined("bo"), "Box"), order(cast.ann, "Box"))
    tab = cast.ann.open_tab("/orders")
    tab.click("Cancel Box")
    tab.click("Keep it")
    expect cast.on_offer() == ["Stool"]
    tab.click("Cancel Box")
    tab.click("Cancel it")
    expect tab.is_visible("Canceled") and not tab.is_visible("Cancel Box")
    expect cast.on_offer() == ["Stool", "Box"] and cast.queues() == [1, 0]
  })
}

test "nobody cancels another's order, or their own once it's begun" {
  play(() => {
    cast = assemble()
    box = order(cast.ann, "Box")
    expect each(joined("bo"), cast.lena).send(Server.shop.cancel(box)) fails e
      and e.kind is :not_found
    cast.step(cast.lena, box, :start)
    expect cast.ann.send(Server.shop.cancel(box)) fails e and e.message.contains("work has begun")
  })
}

test "if a customer cancels just as the apprentice begins, only one of them succeeds" {
  play(() => {
    cast = assemble()
    box = order(cast.ann, "Box")
    moves = [
      (copy cast.ann, Server.shop.cancel(box)),
      (copy cast.lena, Server.pieces.advance(Seen.of(cast.ticket(box).version), :start)),
    ]

    worked = simulate(
      only: [],
      () => tasks.map_index(2, i => moves[i].0.post_call(moves[i].1).status() < 300),
    )
    expect worked[0] != worked[1]
    expect cast.ticket(box).stage == if worked[0] { :canceled } else { :started }
  })
}

test "the master cancels a piece that has been begun, and the customer reads why" with test_tabs {
  play(() => {
    cast = assemble()
    box = order(cast.ann, "Box")
    cast.step(cast.lena, box, :start)
    expect cast.step(cast.master, box, :cancel) fails e and e.message == "Tell the customer why."
    office = cast.master.open_tab("/pieces/{box}")
    office.click("Cancel order: Box no. 1")
    office.type("Why? The customer will read this.", "We're out of cherry.")
    office.click("Cancel order")
    expect cast.ann.open_tab("/orders").is_visible("Canceled We're out of cherry.")
    expect cast.lena.open_tab("/bench").texts(css("#earlier .stage")) == ["Canceled"]
  })
}

// ## At the counter

test "a former master keeps only what they ordered for themselves" with test_tabs {
  play(() => {
    master = open_with_suggested_catalog()
    ((lena, _), (otto, otto_id)) = (invited("lena", :apprentice), invited("otto"))
    board = order(otto, "Bread board")
    master.send(Server.people.set_role(otto_id, :master))
    weber = "Frau Weber, 0171 555 0134"
    shelves = [1, 2, 3, 4, 5].map(_ => order(otto, "Wall shelf", weber))
    master.send(Server.people.set_role(otto_id, :customer))

    tab = otto.open_tab("/orders")
    expect tab.texts(css(".slip h2")) == ["Bread board"] and not tab.received_text().contains(weber)
    expect otto.send(Server.shop.cancel(shelves[0])) fails e
      and e.kind is :not_found
      and e.message == "There's no such order."
    _ = order(otto, "Kitchen stool")

    for (id, mails) in [(copy shelves[0], 0), (board, 1)] {
      since = checkpoint()
      lena.send(step_call(master, id, :finish))
      master.send(step_call(master, id, :pass))
      expect mail_to("otto", since).size == mails
    }

    expect master.send(Server.workshop.order_book()).map(it => copy it.wishes)
      == ["", weber, weber, weber, weber, weber, ""]
  })
}

// A plain model of one account, whose role keeps changing.
data Placed { id: Text, as_master: Bool, is_waiting: Bool = true }
data Otto { client: TestClient, id: Text, role: Role = :customer, placed: List<Placed> = [] }

fn Otto.owns(self, placed: Placed) -> Bool { @role is :master or not placed.as_master }

fn Otto.become(edit self, cast: Cast, role: Role) {
  cast.master.send(Server.people.set_role(@id, role))
  if role is :apprentice { cast.master.send(Server.apprentices.set_away(@id, true)) }
  @role = role
}

fn Otto.place(edit self) {
  his = @placed.filter(it => @owns(it))
  if @role is :master or (his.size < 15 and his.count(it => it.is_waiting) < 5) {
    @placed.push(Placed { id: order(@client, "Shelf"), as_master: @role is :master })
  } else {
    expect order(@client, "Shelf") fails e and e.kind is :invalid
  }
}

fn Otto.cancel(edit self, at: Int, strangers_order: Str) {
  reply = @client.post_call(Server.shop.cancel(@placed[at].id))
  if @owns(@placed[at]) {
    expect reply.status() < 300
    @placed[at].is_waiting = false
  } else {
    refusal = @client.post_call(Server.shop.cancel(strangers_order))
    expect reply.status() == 404 and reply.body == refusal.body
  }
}

// The master passes or cancels it, and Otto gets `role` while the mail is held up.
fn Otto.await_mail(edit self, cast: Cast, at: Int, passes: Bool, role: Role) {
  was_his = @owns(@placed[at])
  set_peer("smtp", :down, optional: true)
  if passes { cast.step(cast.lena, @placed[at].id, :finish) }
  cast.step(cast.master, @placed[at].id, if passes { :pass } else { :cancel }, "A remark.")
  @placed[at].is_waiting = false
  wait(5s)
  @become(cast, role)

  since = checkpoint()
  set_peer("smtp", :ok)
  wait(2m)
  expect mail_so_far("otto", since).size == if was_his and @owns(@placed[at]) { 1 } else { 0 }
}

test "a counter order is listed, canceled, mailed and counted as theirs only while they're a master" {
  set_time_limit(3m)
  var rng = random.new(each(0..6))
  draws = List.filled_by(50, _ => (rng.below(10), Role.all[rng.below(3)], rng.below(100)))
  play(() => {
    cast = assemble()
    cast.master.send(Server.apprentices.set_away(cast.jonas_id, true))
    _ = add_product(cast.master, "Shelf", 20, [add_skill(cast.master, "Planing", 99)])
    (anns, (client, id)) = (order(cast.ann, "Shelf"), invited("otto"))
    var otto = Otto { client, id }
    for (move, role, pick) in draws {
      waiting = List.filled_by(otto.placed.size, i => i).filter(i => otto.placed[i].is_waiting)
      if move < 2 {
        otto.become(cast, role)
      } else if move < 7 or waiting.is_empty() {
        otto.place()
      } else if move == 7 {
        otto.cancel(waiting[pick % waiting.size], anns)
      } else {
        otto.await_mail(cast, waiting[pick % waiting.size], passes: move == 8, role)
      }

      expect otto.client.send(Server.shop.my_orders()).map(it => copy it.id)
        == otto.placed.filter(it => otto.owns(it)).map(it => copy it.id).reversed()
    }
  })
}

// ## On a phone, which takes `stet test --browser`

test "the shop fits a phone when a product has a long German name" with test_tabs {
  browser_only()
  play(() => {
    cast = assemble()
    change_product(cast.master, cast.box, it => { it.name = "Schwalbenschwanzschmuckkästchen" })
    tab = open_tab("/")
    tab.resize(360, 740)
    expect not tab.overflows_horizontally(css("html"))
  })
}

test "every screen fits a phone, with each name and text as long as it may be" with test_tabs {
  browser_only()
  set_time_limit(2m)
  play(() => {
    cast = assemble()
    name = Name("m".repeat(60))
    skill = add_skill(cast.master, name, 2)
    change_product(cast.master, cast.box, it => {
      it.name = name
      it.description = "m".repeat(300)
      it.skills = [copy skill]
    })

    _ = cast.ann.send(Server.account.rename(Edit.of("ann", "m".repeat(100))))
    _ = cast.master.send(Server.people.correct_name(cast.lena_id, Edit.of("lena", "m".repeat(100))))
    mia = send_invitation(cast.master, "mia", :apprentice)
    _ = cast.master.send(Server.people.correct_name(mia.id, Edit.of("mia", "m".repeat(100))))
    cast.master.send(Server.apprentices.set_away(mia.id, true))

    box = order(cast.ann, name, "m".repeat(500))
    cast.step(cast.lena, box, :finish)
    cast.step(cast.master, box, :pass, "m".repeat(500))
    set_usual_limit(cast.master, 1)
    _ = order(cast.master, name)
    compared = order(cast.master, name)
    cast.master.send(Server.workshop.decline(ask(cast.ann, name), "m".repeat(500)))
    _ = ask(cast.ann, name, "m".repeat(500))
    screens: List<(TestClient, List<Text>)> = [
      (copy cast.ann, ["/", "/products/{cast.box}", "/orders", "/account"]),
      (copy cast.lena, ["/bench", "/pieces/{box}"]),
      (
        copy cast.master,
        [
          "/workshop", "/order-book", "/pieces/{box}", "/pieces/{compared}", "/apprentices",
          "/apprentices/{cast.lena_id}",
          "/catalog", "/catalog/skills", "/catalog/products/{cast.box}", "/people",
        ],
      ),
    ]

    var too_wide = List<Text>()
    for (user, addresses) in screens {
      tab = user.open_tab("/")
      tab.resize(360, 740)
      for address in addresses {
        tab.visit(address)
        if tab.overflows_horizontally(css("html")) { too_wide.push(address) }
      }
    }

    office = cast.master.open_tab("/workshop")
    office.resize(360, 740)
    office.click(css("#waiting tbody button"))
    expect too_wide == [] and not office.overflows_horizontally(css("dialog"))

    office.visit("/people")
    office.click("Change ann@example.com")
    office.click("Disable and cancel orders")
    expect not office.overflows_horizontally(css("dialog"))
    office.type(css("dialog textarea"), "m".repeat(500))
    office.click("Disable and cancel")
    expect office.count(css("dialog")) == 0 and not office.overflows_horizontally(css("html"))
  })
}

test "the invitation form fits a phone, with its button level with the role or below it"
    with test_tabs {
  browser_only()
  play(() => {
    office = signed_in("master").open_tab("/people")
    office.resize(360, 740)
    expect office.bounding_box("Invite").y >= office.bounding_box("Their role").y - 1.0
  })
}

test "every short form fits a phone and any wider screen, with no button above a field's line"
    with test_tabs {
  browser_only()
  set_time_limit(2m)
  play(() => {
    cast = assemble()
    office = cast.master.open_tab("/")
    var too_high = List<Text>()
    for address in ["/people", "/catalog/skills", "/apprentices", "/apprentices/{cast.lena_id}"] {
      office.visit(address)
      if address == "/catalog/skills" { office.click("Edit Sawing") }
      for width in [320, 360, 420, 500, 600, 660, 800, 1200] {
        office.resize(width, 740)
        fields = office.bounding_boxes(css(".inline-form :is(input, select)"))
        buttons = office.bounding_boxes(css(".inline-form > button"))
        expect not fields.is_empty() and not buttons.is_empty()
        if buttons.any(
          button => fields.any(it => button.y + 2.0 < it.y < button.y + button.height)
        ) {
          too_high.push("{address} at {width}")
        }
      }
    }

    expect too_high == []
  })
}
