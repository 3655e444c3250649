// How requests become orders, or are declined. dispatch.tests also compares that with a plain
// model.
import calls { Seen }
import tasks
import test_tabs { css }
import server/scenarios { checkpoint, kill, start, wait }
import ./helpers/accounts { id_of, invited, joined, send_invitation, signed_in }
import ./helpers/cast {
  ask, book, change_product, fill_lenas_bench, FullShop, maker_of, offered_to,
  open_with_suggested_catalog, order, see_through, seen_for_waiting_list, set_own_limit,
  set_own_target, set_usual_limit, skill_named, step_call, taking_requests,
}
import ./helpers/mailbox { mail_to, only_text }
import ./main { play }
import ./people
import ./products
import ./records
import ./shop
import ./skills
import ./workshop

with scenarios

test "a request waits until a piece has passed and left room, and its customer is then mailed" {
  play(() => {
    master = open_with_suggested_catalog()
    ((lena, lena_id), (jonas, _)) = (invited("lena", :apprentice), invited("jonas", :apprentice))
    (ann, bo, since) = (joined("ann"), joined("bo"), checkpoint())
    set_usual_limit(master, 2)
    set_own_limit(master, lena_id, 1)
    stools = [1, 2, 3].map(_ => order(ann, "Kitchen stool"))
    expect stools.map(id => maker_of(master, id)) == ["lena", "jonas", "jonas"]
    expect offered_to(bo).is_empty() and taking_requests(bo).size == 6

    _ = ask(bo, "Wall shelf")
    set_usual_limit(master, 1)
    expect master.send(Server.records.everyone()).map(it => it.queue) == [1, 2]
    see_through(master, jonas, stools[1])
    lena.send(step_call(master, stools[0], :finish))
    expect bo.send(Server.shop.my_requests())[0].place == 1 and book(master).size == 3

    master.send(step_call(master, stools[0], :pass))
    expect book(master)[3..] == ["4 Wall shelf for bo by lena"]
    text = only_text(mail_to("bo", since))
    expect text.contains("€19.00") and text.contains("now in the workshop")
    expect not text.contains("lena") and not text.contains("jonas")
  })
}

test "a request that nobody needs holds up nobody, and is served once a newcomer has accepted" {
  play(() => {
    FullShop { master, lena, lena_id, anns, .. } = fill_lenas_bench("Picture frame")
    _ = (
      ask(joined("bo"), "Picture frame"),
      ask(joined("cy"), "Wall shelf"),
      ask(joined("di"), "Kitchen stool"),
    )
    gluing = skill_named(master, "Gluing and clamping")
    set_own_target(master, lena_id, gluing, 1)
    expect master.send(Server.workshop.waiting()).map(it => it.is_needed) == [false, true, true]
    see_through(master, lena, anns)
    expect book(master)[1..] == ["2 Wall shelf for cy by lena"]

    mia = send_invitation(master, "mia", :apprentice)
    set_own_limit(master, mia.id, 2)
    kill()
    start([])
    expect book(master).size == 2
    _ = mia.accept()
    expect book(master)[2..] == ["3 Picture frame for bo by mia", "4 Kitchen stool for di by mia"]
  })
}

test "a reassigned piece goes over a limit only if nobody has room, and makes room for a request" {
  play(() => {
    master = open_with_suggested_catalog()
    _ = (invited("lena", :apprentice), invited("jonas", :apprentice))
    ann = joined("ann")
    set_usual_limit(master, 1)
    stools = [1, 2].map(_ => order(ann, "Kitchen stool"))
    bo = joined("bo")
    _ = ask(bo, "Wall shelf")
    master.send(step_call(master, stools[0], :reassign))
    expect book(master) == [
      "1 Kitchen stool for ann by jonas",
      "2 Kitchen stool for ann by jonas",
      "3 Wall shelf for bo by lena",
    ]

    (_, emil_id) = invited("emil", :apprentice)
    for skill in master.send(Server.skills.list()) { set_own_target(master, emil_id, skill.id, 0) }

    shelf = copy bo.send(Server.shop.my_orders())[0].id
    expect master.send(Server.workshop.successor(shelf)).name == "emil"
  })
}

test "a request's order has the product as it was asked for, and says how everyone compared"
    with test_tabs {
  play(() => {
    FullShop { master, ann, anns, .. } = fill_lenas_bench("Kitchen stool")
    (_, cy) = (invited("jonas", :apprentice), joined("cy"))
    expect maker_of(master, order(ann, "Picture frame")) == "jonas"
    shelf = seen_for_waiting_list(cy, "Wall shelf").value
    _ = ask(cy, "Wall shelf")
    change_product(master, shelf.id, it => {
      it.name = "Spice rack"
      it.description = "Pine, for twelve jars."
      it.drawing = :box
    })

    ann.send(Server.shop.cancel(anns))
    made = copy master.send(Server.workshop.order_book())[2]
    expect made.description == shelf.description and made.drawing is :shelf
    tab = master.open_tab("/pieces/{made.id}")
    expect tab.texts(css("h1")) == ["Wall shelf no. 3"] and tab.is_visible("Why lena?")
    expect tab.texts(css(".contenders span")) == ["lena", "Chosen", "jonas", "No room"]
    expect tab.texts(css(".contenders small"))
      == ["3 unmet skills, 0 in the queue", "3 unmet skills, 1 in the queue"]
  })
}

test "a master's request is the workshop's, and a customer's stays theirs, whoever makes room" {
  play(() => {
    FullShop { master, lena, ann, anns, .. } = fill_lenas_bench("Bread board")
    (otto, otto_id) = invited("otto", :master)
    (shelf, since) = (ask(otto, "Wall shelf", "For Frau Weber"), checkpoint())
    master.send(Server.people.set_role(otto_id, :customer))
    expect otto.send(Server.shop.my_requests()).is_empty()
    expect otto.send(Server.shop.withdraw(shelf)) fails e and e.kind is :not_found
    for _ in 0..4 { _ = ask(ann, "Kitchen stool") }
    expect ask(ann, "Dovetailed box") fails e and e.message.contains("You have 5 orders")

    see_through(master, lena, anns)
    expect book(master)[1..] == ["2 Wall shelf for otto by lena"]
    expect otto.send(Server.shop.my_orders()).is_empty() and mail_to("otto", since).is_empty()
    see_through(master, lena, master.send(Server.workshop.order_book())[1].id)
    expect book(master)[2..] == ["3 Kitchen stool for ann by lena"]
    expect ann.send(Server.shop.my_orders()).map(it => copy it.name)
      == ["Kitchen stool", "Bread board"]
    expect ann.send(Server.shop.my_requests()).map(it => it.place) == [3, 2, 1]
  })
}

test "a request counts once toward the fifteen, from when they asked" {
  play(() => {
    FullShop { master, ann, anns, .. } = fill_lenas_bench("Bread board")
    (bo, hours_waited) = (joined("bo"), each(1, 25))
    _ = ask(bo, "Wall shelf")
    wait(1h * hours_waited)
    ann.send(Server.shop.cancel(anns))
    set_usual_limit(master, none)
    for _ in 0..if hours_waited < 24 { 14 } else { 15 } {
      bo.send(Server.shop.cancel(order(bo, "Kitchen stool")))
    }

    expect order(bo, "Kitchen stool") fails e and e.message.contains("try again tomorrow")
  })
}

test "when room is made, a withdrawal comes first or is refused, and no new order gets ahead" {
  play(() => {
    FullShop { master, ann, anns, .. } = fill_lenas_bench("Bread board")
    (bo, cy, di) = (joined("bo"), joined("cy"), joined("di"))
    (bos, _) = (ask(bo, "Wall shelf"), ask(cy, "Kitchen stool"))
    ordering = Server.shop.place(seen_for_waiting_list(di, "Tool tote"), "")
    replies = simulate(only: [], () => tasks.map_index(3, i => match i {
      0 => bo.post_call(Server.shop.withdraw(bos))
      1 => ann.post_call(Server.shop.cancel(anns))
      else => di.post_call(ordering)
    }))

    expect replies[2].contains("no longer on offer")
    if replies[0].status() < 300 {
      expect book(master)[1..] == ["2 Kitchen stool for cy by lena"]
    } else {
      expect replies[0].contains("just become an order")
        and book(master)[1..] == ["2 Wall shelf for bo by lena"]
    }
  })
}

test "a request becomes one order and its customer is mailed, even if the server crashes" {
  play(() => {
    FullShop { master, ann, anns, .. } = fill_lenas_bench("Bread board")
    (_, since) = (ask(joined("bo"), "Wall shelf"), checkpoint())
    _ = simulate(() => ann.post_call(Server.shop.cancel(anns)))
    ann.send(Server.shop.cancel(anns))
    kill()
    start([])
    expect book(master)[1..] == ["2 Wall shelf for bo by lena"]
    wait(15m)
    expect not mail_to("bo", since).is_empty()
  })
}

// ## Ending

test "an ended request never comes back, and the one that's left is served at its old price" {
  play(() => {
    FullShop { master, ann, anns, .. } = fill_lenas_bench("Bread board")
    (cy, di, ed, bo) = (joined("cy"), joined("di"), joined("ed"), joined("bo"))
    (shelf, stool) = (
      seen_for_waiting_list(bo, "Wall shelf").value,
      seen_for_waiting_list(bo, "Kitchen stool").value,
    )
    (_, dis, _) = (ask(cy, "Wall shelf"), ask(di, "Dovetailed box"), ask(ed, "Tool tote"))
    (_, since) = (ask(bo, "Kitchen stool", "For a child"), checkpoint())

    change_product(master, stool.id, it => { it.price = 30 })
    for is_listed in [false, true] {
      change_product(master, shelf.id, it => { it.is_listed = is_listed })
    }

    expect master.send(Server.workshop.decline(dis, " ")) fails e
      and e.message == "Tell the customer why."
    master.send(Server.workshop.decline(dis, "No cherry left"))
    expect master.send(Server.workshop.decline(dis, "Again")) fails e
      and e.message.contains("no longer waiting")
    for is_disabled in [true, false] {
      master.send(Server.people.set_disabled(id_of(master, "ed"), is_disabled))
    }

    expect only_text(mail_to("cy", since)).contains("out of the shop")
    expect only_text(mail_to("di", since)).contains("No cherry left")
    expect mail_to("ed", since).is_empty() and mail_to("bo", since).is_empty()
    expect master.send(Server.workshop.waiting()).map(it => copy it.customer) == ["bo"]
    expect [cy, di, signed_in("ed")].map(it => copy it.send(Server.shop.my_requests())[0].status)
      == [:unlisted, :declined("No cherry left"), :account_disabled]

    ann.send(Server.shop.cancel(anns))
    expect book(master)[1..] == ["2 Kitchen stool for bo by lena"]
    expect only_text(mail_to("bo", since)).contains("€24.00")
    bos = bo.send(Server.shop.my_orders())
    expect bos.map(it => "{it.price} {it.wishes}") == ["24.00 For a child"]
    expect bo.send(Server.shop.my_requests()).is_empty()
      and ann.send(Server.shop.my_orders()).size == 1
    bo.send(Server.shop.cancel(bos[0].id))
    expect book(master).size == 2
  })
}

test "removing a product declines its requests, and disabling a master ends only their own" {
  play(() => {
    master = fill_lenas_bench("Bread board").master
    (otto, otto_id) = invited("otto")
    _ = ask(otto, "Kitchen stool")
    master.send(Server.people.set_role(otto_id, :master))
    (_, _, since) = (ask(otto, "Tool tote"), ask(otto, "Wall shelf"), checkpoint())
    tote = copy seen_for_waiting_list(otto, "Tool tote").value.id
    master.send(Server.products.remove(tote, Seen.of(master.send(Server.products.one(tote)))))
    expect only_text(mail_to("otto", since)).contains("Tool tote")
    master.send(Server.people.set_disabled(otto_id, true))
    expect master.send(Server.workshop.waiting()).map(it => copy it.name) == ["Wall shelf"]
  })
}

test "only the master sees the list or declines, and only whoever asked withdraws" {
  play(() => {
    FullShop { master, lena, ann, .. } = fill_lenas_bench("Bread board")
    bos = ask(joined("bo"), "Wall shelf")
    for user in [copy lena, copy ann] {
      expect user.send(Server.workshop.waiting()) fails e and e.kind is :forbidden
      expect user.send(Server.workshop.decline(bos, "No.")) fails e and e.kind is :forbidden
    }

    for user in [lena, ann, copy master] {
      expect user.send(Server.shop.withdraw(each(copy bos, "none"))) fails e
        and e.message == "There's no such request."
      expect user.send(Server.shop.my_requests()).is_empty()
    }

    expect master.send(Server.workshop.waiting()).size == 1
  })
}

// ## The master's screens

test "the board lists the requests, points out one that nobody needs, and declines it"
    with test_tabs {
  set_time_limit(2m)
  play(() => {
    FullShop { master, lena_id, .. } = fill_lenas_bench("Picture frame")
    (bo, cy) = (joined("bo"), joined("cy"))
    expect master.open_tab("/workshop").count(css("#waiting")) == 0
    _ = ask(cy, "Wall shelf", "For paperbacks")
    wait(2h)
    _ = ask(bo, "Picture frame")
    wait(1h)
    gluing = skill_named(master, "Gluing and clamping")
    set_own_target(master, lena_id, gluing, 1)

    tab = master.open_tab("/workshop")
    expect tab.texts(css("#waiting tbody td")) == [
      "Wall shelf", "cy For paperbacks", "3 hours ago", "Waiting for room", "Decline",
      "Picture frame", "bo", "1 hour ago", "Nobody needs it", "Decline",
    ]
    expect tab.has_text(css("#waiting .alert"), "1 request is for practice that nobody")

    tab.click("Decline Picture frame for bo")
    tab.type("Why? The customer will read this.", " ")
    tab.click("Decline request")
    expect tab.is_visible("Tell the customer why.")
    tab.type("Why? The customer will read this.", "No walnut left")
    tab.click("Decline request")
    expect tab.count(css("dialog")) == 0 and tab.count(css("#waiting .alert")) == 0
    expect tab.texts(css("#waiting h2")) == ["Waiting list 1"]
    expect tab.is_visible("bo's request has been declined.")
    expect bo.send(Server.shop.my_requests())[0].status == :declined("No walnut left")
  })
}

test "the catalog says what's on offer, taking requests or closed, and how many wait"
    with test_tabs {
  play(() => {
    FullShop { master, ann, .. } = fill_lenas_bench("Picture frame")
    ann.send(Server.shop.withdraw(ask(ann, "Wall shelf")))
    for name in ["Picture frame", "Picture frame", "Picture frame", "Wall shelf"] {
      _ = ask(ann, name)
    }

    // Mia needs only mortises, so she can take a stool and nothing that's waiting.
    mia = send_invitation(master, "mia", :apprentice)
    mortises = skill_named(master, "Mortise and tenon")
    for skill in master.send(Server.skills.list()) {
      if skill.id != mortises { set_own_target(master, mia.id, skill.id, 0) }
    }

    _ = mia.accept()
    tab = master.open_tab("/catalog")
    expect tab.texts(css(".availability .status")) == [
      "On offer for 1 more order",
      "Taking requests",
      "Taking requests",
      "Taking requests",
      "Closed",
      "Taking requests",
    ]
    expect tab.texts(css(".waiting")) == ["1 request waiting", "3 requests waiting"]
    expect tab.is_visible("The waiting list has spoken for this practice.")
  })
}
