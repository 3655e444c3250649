import sim
import tasks
import test_tabs { css, open_tab }
import server/scenarios { anonymous, becomes_true, kill, start, wait }
import ./apprentices
import ./helpers/accounts { join_by_form, joined }
import ./helpers/cast { add_product, add_skill, assemble, change_product, order, seen_offer }
import ./main { play }
import ./pieces

with scenarios

test "orders go to whoever gains the most, and each product closes once it's covered" {
  play(() => {
    cast = assemble()
    _ = order(cast.ann, "Box")  // They tie, and Lena was enrolled first.
    expect cast.queues() == [1, 0] and cast.on_offer() == ["Stool", "Box"]
    _ = order(cast.ann, "Stool")  // Jonas lacks both skills, and Lena only sawing.
    expect cast.queues() == [1, 1] and cast.on_offer() == ["Stool"]
    _ = (order(cast.ann, "Stool"), order(cast.ann, "Stool"))
    expect cast.queues() == [2, 2] and cast.on_offer() == ["Stool"]
    _ = order(cast.ann, "Stool")  // Only Lena still has to saw.
    expect cast.queues() == [3, 2] and cast.on_offer().is_empty()
  })
}

test "a product that's unlisted, or only needed by someone who is away, can't be ordered" {
  play(() => {
    cast = assemble()
    (stool, box) = (seen_offer(cast.ann, "Stool"), seen_offer(cast.ann, "Box"))
    change_product(cast.master, cast.stool, it => { it.is_listed = false })
    cast.master.send(Server.apprentices.set_away(cast.lena_id, true))
    _ = order(cast.ann, "Box")
    expect cast.queues() == [0, 1] and cast.on_offer().is_empty()
    expect cast.ann.send(Server.shop.place(each(stool, box), "")) fails e
      and e.message.contains("no longer on offer")

    cast.master.send(Server.apprentices.set_away(cast.lena_id, false))
    expect cast.on_offer() == ["Box"]
  })
}

test "a price that has changed has to be seen again, and doesn't affect earlier orders" {
  play(() => {
    cast = assemble()
    seen = seen_offer(cast.ann, "Stool")
    _ = order(cast.ann, "Stool")
    change_product(cast.master, cast.stool, it => { it.price = 40 })
    expect cast.ann.send(Server.shop.place(seen, "")) fails e and e.code == "changed_elsewhere"
    _ = order(cast.ann, "Stool")
    expect cast.ann.send(Server.shop.my_orders()).map(it => "{it.price}") == ["40.00", "18.50"]
  })
}

test "a visitor can look, but not order" {
  play(() => {
    _ = assemble()
    expect order(anonymous(), "Box") fails e and e.kind is :signed_out
  })
}

test "a customer may have five orders waiting, and the master any number" {
  play(() => {
    cast = assemble()
    _ = add_product(cast.master, "Shelf", 20, [add_skill(cast.master, "Planing", 10)])
    shelves = [1, 2, 3, 4, 5].map(_ => order(cast.ann, "Shelf"))
    cast.step(cast.lena, shelves[0], :finish)
    expect order(cast.ann, "Shelf") fails e and e.message.contains("You have 5 orders")
    cast.step(cast.master, shelves[0], :pass)
    _ = order(cast.ann, "Shelf")
    for _ in 0..6 { _ = order(cast.master, "Shelf") }
  })
}

test "ordering and canceling over and over is stopped until the next day" {
  play(() => {
    ann = assemble().ann
    for _ in 0..15 { ann.send(Server.shop.cancel(order(ann, "Box"))) }
    wait(23h)
    expect order(ann, "Box") fails e and e.message.contains("try again tomorrow")
    wait(1h)
    _ = order(ann, "Box")
  })
}

test "five people race for the last two boxes, and each apprentice gets one" {
  play(() => {
    cast = assemble()
    customers = ["bo", "cy", "di", "ed", "flo"].map(name => joined(name))
    ordering = Server.shop.place(seen_offer(cast.ann, "Box"), "")
    replies = simulate(
      only: [],
      () => tasks.map_index(customers.size, i => customers[i].post_call(ordering)),
    )
    expect replies.count(reply => reply.status() == 200) == 2
    expect replies.count(reply => reply.contains("no longer on offer")) == 3
    expect cast.queues() == [1, 1]
  })
}

test "an order is saved once, even if the server crashes or its disk fails" {
  play(() => {
    cast = assemble()
    ordering = Server.shop.place(seen_offer(cast.ann, "Box"), "")
    same_call = cast.ann.with_header("idempotency-key", "first-order")
    _ = simulate(() => same_call.post_call(ordering))
    _ = same_call.send(ordering)
    kill()
    start([])
    expect cast.ann.send(Server.shop.my_orders()).size == 1 and cast.queues() == [1, 0]
  })
}

// What a call allocates stands for its work, and is the same on every machine.
test "the shop and the catalog don't read every order again for each product" {
  play(() => {
    cast = assemble()
    _ = add_product(cast.master, "Shelf", 20, [add_skill(cast.master, "Planing", 99)])
    for _ in 0..100 { _ = order(cast.master, "Shelf", "In oak. ".repeat(60)) }
    (user, call) = each((anonymous(), "/_calls/shop/front"), (cast.master, "/_calls/products/list"))

    for_three = sim.bytes_allocated(() => { expect user.post(call, "\{}").status() == 200 })
    for i in 0..27 { _ = add_product(cast.master, "Crate {i}", 5, [cast.gluing]) }
    for_thirty = sim.bytes_allocated(() => { expect user.post(call, "\{}").status() == 200 })
    expect for_thirty < 3 * for_three
  })
}

// ## Through the page

test "a visitor picks a product, joins, orders it and sees their order" with test_tabs {
  play(() => {
    _ = assemble()
    tab = open_tab("/")
    expect tab.texts(css(".cards h3")) == ["Stool", "Box"]
    expect tab.texts(css(".price")) == ["€18.50", "€9.00"]
    tab.click("Order Stool")
    join_by_form(tab, "bo")
    tab.type(css("textarea"), "For a small child")
    tab.click("Order for €18.50")
    expect tab.address() == "/orders" and tab.texts(css(".slip h2")) == ["Stool"]
    expect tab.is_visible("For a small child")
      and tab.texts(css("[aria-current=step]")) == ["Ordered"]
  })
}

test "a product leaves an open screen as soon as others have covered it" with test_tabs {
  play(() => {
    cast = assemble()
    tab = open_tab("/")
    _ = (order(cast.ann, "Box"), order(cast.ann, "Box"))
    expect becomes_true(15s, () => tab.texts(css(".cards h3")) == ["Stool"])
  })
}

test "whoever orders the last box gets it, and someone who is too late is told" with test_tabs {
  play(() => {
    cast = assemble()
    _ = order(cast.ann, "Box")
    (slow, quick) =
      (joined("bo").open_tab("/products/{cast.box}"), cast.ann.open_tab("/products/{cast.box}"))
    slow.set_network(:late_request(2s))
    slow.click("Order for €9.00")
    quick.click("Order for €9.00")
    expect quick.address() == "/orders" and quick.count(css(".slip")) == 2
    expect becomes_true(5s, () => slow.has_text(css("body"), "Nothing has been ordered."))
  })
}

test "an order is placed once, whatever the network does" with test_tabs {
  play(() => {
    cast = assemble()
    tab = cast.ann.open_tab("/products/{cast.stool}")
    tab.set_network(each(:lost_request(1), :lost_reply(1), :repeat(5s)))
    tab.click("Order for €18.50")
    wait(45s)
    expect tab.count(css(".slip")) == 1 and cast.queues() == [1, 0]
  })
}

// ## Canceling

test "a customer cancels an order, and its product is offered again" with test_tabs {
  play(() => {
    cast = assemble()
    _ = (order(joined("bo"), "Box"), order(cast.ann, "Box"))
    tab = cast.ann.open_tab("/orders")
    tab.click("Cancel Box")
    tab.click("Keep it")
    expect cast.on_offer() == ["Stool"]
    tab.click("Cancel Box")
    tab.click("Cancel it")
    expect tab.is_visible("Canceled") and not tab.is_visible("Cancel Box")
    expect cast.on_offer() == ["Stool", "Box"] and cast.queues() == [1, 0]
  })
}

test "nobody cancels another's order, or their own once it's begun" {
  play(() => {
    cast = assemble()
    box = order(cast.ann, "Box")
    expect each(joined("bo"), cast.lena).send(Server.shop.cancel(box)) fails e
      and e.kind is :not_found
    cast.step(cast.lena, box, :start)
    expect cast.ann.send(Server.shop.cancel(box)) fails e and e.message.contains("work has begun")
  })
}

test "if a customer cancels just as the apprentice begins, only one of them succeeds" {
  play(() => {
    cast = assemble()
    box = order(cast.ann, "Box")
    moves = [
      (copy cast.ann, Server.shop.cancel(box)),
      (copy cast.lena, Server.pieces.advance(Seen.of(cast.ticket(box).version), :start)),
    ]

    worked = simulate(
      only: [],
      () => tasks.map_index(2, i => moves[i].0.post_call(moves[i].1).status() < 300),
    )
    expect worked[0] != worked[1]
    expect cast.ticket(box).stage == if worked[0] { :canceled } else { :started }
  })
}

test "the master cancels a piece that has been begun, and the customer reads why" with test_tabs {
  play(() => {
    cast = assemble()
    box = order(cast.ann, "Box")
    cast.step(cast.lena, box, :start)
    expect cast.step(cast.master, box, :cancel) fails e and e.message == "Tell the customer why."
    office = cast.master.open_tab("/pieces/{box}")
    office.click("Cancel order: Box no. 1")
    office.type("Why? The customer will read this.", "We're out of cherry.")
    office.click("Cancel order")
    expect cast.ann.open_tab("/orders").is_visible("Canceled We're out of cherry.")
    expect cast.lena.open_tab("/bench").texts(css("#earlier .stage")) == ["Canceled"]
  })
}
