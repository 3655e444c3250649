// Joining the waiting list and leaving it. waiting_list.tests has what the workshop then does.
import tasks
import test_tabs { css, open_tab }
import server/scenarios { TestClient, anonymous, becomes_true, wait }
import ./helpers/accounts { id_of, join_by_form, joined, signed_in }
import ./helpers/cast {
  ask, book, change_product, fill_lenas_bench, FullShop, offered_to, order, see_through,
  seen_for_waiting_list, set_usual_limit, taking_requests,
}
import ./main { play }
import ./people
import ./records
import ./shop
import ./stories
import ./workshop

with scenarios

fn place_of(customer: TestClient) -> Int? { customer.send(Server.shop.my_requests())[0].place }

test "requests speak for practice until a product closes, and a withdrawal opens it again" {
  play(() => {
    FullShop { master, lena, ann, .. } = fill_lenas_bench("Picture frame")
    customers = ["bo", "cy", "di"].map(name => joined(name))
    frame = seen_for_waiting_list(ann, "Picture frame")
    requests = customers.map(customer => ask(customer, "Picture frame"))
    expect customers.map(place_of) == [1, 2, 3]
    expect ann.send(Server.shop.ask(frame, "")) fails e
      and e.message.contains("no longer taking requests")
    expect taking_requests(ann)
      == ["Kitchen stool", "Dovetailed box", "Wall shelf", "Bread board", "Tool tote"]
    lines = lena.send(Server.records.mine()).lines
    expect lines.first_where(it => it.skill == "Gluing and clamping")?.assigned == 1

    customers[0].send(Server.shop.withdraw(requests[0]))
    expect customers.map(place_of) == [none, 1, 2] and taking_requests(ann).size == 6

    set_usual_limit(master, none)
    expect book(master) == [
      "1 Picture frame for ann by lena",
      "2 Picture frame for cy by lena",
      "3 Picture frame for di by lena",
    ]
    expect offered_to(ann).size == 6
  })
}

test "a place counts only the requests for the same product" {
  play(() => {
    ann = fill_lenas_bench("Bread board").ann
    _ = (ask(joined("bo"), "Wall shelf"), ask(ann, "Kitchen stool"), ask(ann, "Wall shelf"))
    expect ann.send(Server.shop.my_requests()).map(it => "{it.name} {it.place else 0}")
      == ["Wall shelf 2", "Kitchen stool 1"]
  })
}

test "a request is refused if the product has changed, or can be ordered, or to a visitor" {
  play(() => {
    FullShop { master, ann, .. } = fill_lenas_bench("Bread board")
    (shelf, stool) =
      (seen_for_waiting_list(ann, "Wall shelf"), seen_for_waiting_list(ann, "Kitchen stool"))
    expect anonymous().send(Server.shop.ask(shelf, "")) fails e and e.kind is :signed_out
    expect ann.send(Server.shop.place(shelf, "")) fails e
      and e.message.contains("no longer on offer")
    change_product(master, shelf.value.id, it => { it.price = 30 })
    expect ann.send(Server.shop.ask(shelf, "")) fails e and e.code == "changed_elsewhere"
    change_product(master, shelf.value.id, it => { it.is_listed = false })
    expect ann.send(Server.shop.ask(shelf, "")) fails e and e.message.contains("no longer taking")
    set_usual_limit(master, none)
    expect ann.send(Server.shop.ask(stool, "")) fails e and e.message.contains("on offer now")
    expect ann.send(Server.shop.my_requests()).is_empty()
  })
}

test "asking and withdrawing over and over is stopped until the next day" {
  play(() => {
    ann = fill_lenas_bench("Bread board").ann
    for _ in 0..14 { ann.send(Server.shop.withdraw(ask(ann, "Wall shelf"))) }
    wait(23h)
    expect ask(ann, "Wall shelf") fails e and e.message.contains("try again tomorrow")
    wait(1h)
    _ = ask(ann, "Wall shelf")
  })
}

test "withdrawing or canceling what has already ended is accepted, and changes nothing" {
  play(() => {
    (FullShop { master, ann, anns, .. }, cy) = (fill_lenas_bench("Kitchen stool"), joined("cy"))
    shelf = ask(cy, "Wall shelf")
    master.send(Server.workshop.decline(shelf, "No spruce left"))
    tote = ask(cy, "Tool tote")
    for id in [copy tote, tote, shelf] { cy.send(Server.shop.withdraw(id)) }
    for _ in 0..2 { ann.send(Server.shop.cancel(anns)) }

    expect cy.send(Server.shop.my_requests()).map(it => copy it.status)
      == [:withdrawn, :declined("No spruce left")]
    expect master.send(Server.stories.one(anns)).history.map(it => it.step) == [:cancel]
  })
}

test "five people race for the last three frames on the waiting list" {
  play(() => {
    ann = fill_lenas_bench("Picture frame").ann
    customers = ["bo", "cy", "di", "ed", "flo"].map(name => joined(name))
    asking = Server.shop.ask(seen_for_waiting_list(ann, "Picture frame"), "")
    replies = simulate(only: [], () => tasks.map_index(5, i => customers[i].post_call(asking)))
    expect replies.count(reply => reply.contains("no longer taking requests")) == 2
    places = customers.flat_map(it => it.send(Server.shop.my_requests())).filter_map(it => it.place)
    expect places.sorted() == [1, 2, 3]
  })
}

// ## Through the page

test "a visitor joins the waiting list, moves up, and sees their request become an order"
    with test_tabs {
  play(() => {
    FullShop { master, lena, ann, anns, .. } = fill_lenas_bench("Bread board")
    _ = ask(ann, "Wall shelf")
    tab = open_tab("/")
    expect tab.count(css(".cards h3")) == 6 and tab.count(css("#taking-requests h3")) == 6
    expect tab.texts(css(".whole-card")).all(it => it == "Join the waiting list")
    tab.click("Join the waiting list for Wall shelf")
    join_by_form(tab, "bo")
    tab.type(css("textarea"), "For paperbacks")
    tab.click("Join the waiting list")
    expect tab.address() == "/orders"
      and tab.is_visible("For paperbacks")
      and tab.is_visible("€19.00")
    expect tab.texts(css(".fate")) == ["Waiting Number 2 in line for this product."]

    home = ann.open_tab("/orders")
    expect home.texts(css(".slip h2")) == ["Wall shelf", "Bread board"]
    expect home.texts(css(".slip hgroup p")) == ["Asked on Mar 1, 2027", "Ordered on Mar 1, 2027"]
    expect home.texts(css(".slip .price")) == ["€19.00", "€8.00"]
    home.click("Withdraw Wall shelf")
    home.click("Withdraw it")
    expect home.texts(css(".fate")) == ["Withdrawn"] and not home.is_visible("Withdraw Wall shelf")
    expect becomes_true(
      15s,
      () => tab.texts(css(".fate")) == ["Waiting Number 1 in line for this product."],
    )

    see_through(master, lena, anns)
    expect becomes_true(15s, () => tab.texts(css("[aria-current=step]")) == ["Ordered"])
    expect tab.texts(css(".slip h2")) == ["Wall shelf"] and not tab.received_text().contains("lena")
  })
}

test "a customer's list says why each request ended, below what's still waiting" with test_tabs {
  play(() => {
    FullShop { master, ann, .. } = fill_lenas_bench("Bread board")
    _ = ask(ann, "Tool tote")
    for is_disabled in [true, false] {
      master.send(Server.people.set_disabled(id_of(master, "ann"), is_disabled))
    }

    back = signed_in("ann")
    shelf = copy seen_for_waiting_list(back, "Wall shelf").value.id
    ids = ["Kitchen stool", "Wall shelf", "Dovetailed box"].map(name => ask(back, name))
    change_product(master, shelf, it => { it.is_listed = false })
    master.send(Server.workshop.decline(ids[2], "No cherry left"))
    expect back.open_tab("/orders").texts(css(".fate")) == [
      "Waiting Number 1 in line for this product.",
      "Declined No cherry left",
      "Declined The workshop has taken this product out of the shop.",
      "Ended Your account was disabled while it was waiting.",
    ]
  })
}

test "if the last bench fills while someone is ordering, they can wait with the same wishes"
    with test_tabs {
  play(() => {
    FullShop { master, ann, .. } = fill_lenas_bench("Bread board")
    set_usual_limit(master, 2)
    tab = joined("bo").open_tab("/")
    tab.click("Order Wall shelf")
    tab.type(css("textarea"), "For paperbacks")
    tab.set_network(:late_request(2s))
    tab.click("Order for €19.00")
    _ = order(ann, "Tool tote")
    wait(15s)
    expect tab.has_text(css("body"), "Nothing has been ordered.")
    tab.set_network(each(:ok, :lost_reply(1), :repeat(5s)))
    tab.click("Join the waiting list")
    wait(45s)
    expect tab.count(css(".request")) == 1 and tab.is_visible("For paperbacks")
  })
}
