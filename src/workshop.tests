import calls { Edit }
import test_tabs { css }
import server/scenarios { becomes_true, wait }
import ./apprentices
import ./helpers/accounts { invited }
import ./helpers/cast {
  assemble, change_product, fill_lenas_bench, FullShop, order, seen_offer, set_usual_limit,
}
import ./main { play }
import ./people
import ./setup
import ./shop
import ./stories

with scenarios

test "a stool goes from the bench to its customer, with everyone's screen open" with test_tabs {
  play(() => {
    cast = assemble()
    _ = cast.master.send(Server.setup.set_collection(Edit.of("", "Mühlgasse 4")))
    _ = order(cast.ann, "Stool", "In oak, please")
    (bench, office, home) = (
      cast.lena.open_tab("/bench"),
      cast.master.open_tab("/workshop"),
      cast.ann.open_tab("/orders"),
    )
    expect bench.is_visible("In oak, please") and bench.texts(css(".people")) == ["For ann"]
    expect bench.texts(css(".tally")) == ["0 of 2 passed, 1 assigned", "0 of 1 passed, 1 assigned"]
    bench.click("Begin: Stool no. 1")
    bench.click("Mark finished: Stool no. 1")

    expect becomes_true(15s, () => office.count(css("#to-inspect li")) == 1)
    office.click("Send back: Stool no. 1")
    office.type("What needs more work?", " ")
    office.click("Send back")
    expect office.is_visible("Say what needs more work.")
    office.type("What needs more work?", "It wobbles.")
    office.click("Send back")
    expect becomes_true(15s, () => bench.is_visible("It wobbles."))
    expect home.texts(css("[aria-current=step]")) == ["Being made"]
    expect home.texts(css(".reached")) == ["Ordered", "Being made"]
      and not home.is_visible("Mühlgasse 4")
    expect not home.screen().contains("wobbles") and not home.screen().contains("lena")

    bench.click("Mark finished: Stool no. 1")
    expect becomes_true(15s, () => office.count(css("#to-inspect li")) == 1)
    office.click("Pass: Stool no. 1")
    office.click("Pass")
    expect office.is_visible("Stool no. 1 has passed.")
    expect becomes_true(15s, () => home.is_visible("Made by lena, and passed by the master."))
    expect home.is_visible("Mühlgasse 4")
    expect becomes_true(15s, () => bench.texts(css(".tally")) == ["1 of 2 passed", "1 of 1 passed"])

    office.click("Hand over: Stool no. 1")
    expect office.is_visible("ann owes €18.50 for the materials.")
    office.click("Hand over")
    expect office.count(css(".ticket")) == 0
    expect becomes_true(15s, () => home.texts(css("[aria-current=step]")) == ["Collected"])
  })
}

test "the board, the bench and the records show the right pieces and figures" with test_tabs {
  play(() => {
    cast = assemble()

    // Lena gets the first, third and fifth, and the box is one gluing more than she needs.
    ids = ["Box", "Stool", "Stool", "Stool", "Stool"].map(name => order(cast.ann, name))
    for i in [0, 2, 4] { cast.step(cast.lena, ids[i], :finish) }
    for i in [0, 2] { cast.step(cast.master, ids[i], :pass) }
    cast.step(cast.jonas, ids[3], :finish)
    cast.step(cast.master, ids[3], :send_back, "It wobbles.")
    cast.master.send(Server.apprentices.set_away(cast.jonas_id, true))

    office = cast.master.open_tab("/workshop")
    expect office.texts(css(".stats dd")) == ["0", "1", "€27.50"]
    expect office.texts(css("#to-inspect h3")) == ["Stool no. 5"]
    expect office.texts(css("#to-make h3")) == ["Stool no. 2", "Stool no. 4"]
    expect office.texts(css("#to-make .people span"))
      == ["By jonas", "For ann", "By jonas", "For ann"]
    expect office.texts(css("#to-collect h3")) == ["Box no. 1", "Stool no. 3"]

    office.visit("/apprentices")
    expect office.texts(css(".summary"))
      == ["2 of 3 practices passed · 1 in the queue", "0 of 3 practices passed · 2 in the queue"]

    bench = cast.lena.open_tab("/bench")
    expect bench.texts(css(".tally"))
      == ["1 of 2 passed, 1 assigned", "2 passed, 1 needed, 1 assigned"]
    expect (
      bench.count(css(".notches i")),
      bench.count(css(".notches .passed")),
      bench.count(css(".notches .assigned")),
    ) == (3, 2, 1)
    expect bench.count(css("#earlier li")) == 2 and bench.count(css("#to-make li")) == 0
    expect cast.jonas.open_tab("/bench").texts(css("#to-make h3")) == ["Stool no. 4", "Stool no. 2"]
  })
}

test "the board counts the products on offer, and not those that take requests or are unlisted"
    with test_tabs {
  play(() => {
    FullShop { master, ann, .. } = fill_lenas_bench("Kitchen stool")
    office = master.open_tab("/workshop")
    expect ann.send(Server.shop.front()).taking_requests.size == 6
    expect office.texts(css(".stats dt"))[0] == "Products on offer"
    expect office.texts(css(".stats dd"))[0] == "0"
    set_usual_limit(master, 2)
    expect becomes_true(15s, () => office.texts(css(".stats dd"))[0] == "6")

    frame = copy seen_offer(ann, "Picture frame").value.id
    change_product(master, frame, it => { it.is_listed = false })
    expect becomes_true(15s, () => office.texts(css(".stats dd"))[0] == "5")
    expect ann.open_tab("/products/{frame}").is_visible(
      "This product isn't on offer now. It may come back when an apprentice needs the practice."
    )
  })
}

test "spaces are no reason to cancel an order" with test_tabs {
  play(() => {
    FullShop { master, anns, .. } = fill_lenas_bench("Kitchen stool")
    tab = master.open_tab("/pieces/{anns}")
    tab.click("Cancel order: Kitchen stool no. 1")
    tab.type("Why? The customer will read this.", "   ")
    tab.click("Cancel order")
    expect tab.texts(css("dialog label + .field-error")) == ["Tell the customer why."]
    expect tab.texts(css(".stage")) == ["Not begun"]
    expect master.send(Server.stories.one(anns)).ticket.stage is :queued
  })
}

test "the board points out a piece whose apprentice is away, even with nobody to give it to"
    with test_tabs {
  play(() => {
    FullShop { master, lena, lena_id, anns, .. } = fill_lenas_bench("Kitchen stool")
    master.send(Server.apprentices.set_away(lena_id, true))
    expect lena.open_tab("/bench")
      .is_visible("The master has marked you as away, so you get no new orders.")

    tab = master.open_tab("/workshop")
    expect tab.texts(css("#to-make .danger")) == ["lena is away."]
    tab.click("Reassign: Kitchen stool no. 1")
    expect tab.is_visible("There's nobody else to give it to.")
    tab.click("Reassign")
    expect tab.is_visible("No other apprentice is taking orders.")
    expect master.send(Server.stories.one(anns)).history.is_empty()
  })
}

test "the board points out a piece whose apprentice has left, and proposes another" with test_tabs {
  play(() => {
    cast = assemble()
    _ = order(cast.ann, "Stool")
    tab = cast.master.open_tab("/workshop")
    expect not tab.is_visible("Reassign: Stool no. 1")
    cast.master.send(Server.people.set_disabled(cast.lena_id, true))
    expect becomes_true(15s, () => tab.is_visible("lena has left the workshop."))
    tab.click("Reassign: Stool no. 1")
    expect tab.has_text(css("dialog"), "It will go to jonas")
    tab.click("Reassign")
    expect tab.texts(css(".people span")) == ["By jonas", "For ann"]
      and tab.count(css("dialog")) == 0
  })
}

test "if someone else has become next in line, the master is asked again" with test_tabs {
  play(() => {
    cast = assemble()
    stool = order(cast.ann, "Stool")
    _ = invited("emre", :apprentice)
    tab = cast.master.open_tab("/pieces/{stool}")
    tab.click("Reassign: Stool no. 1")
    expect tab.has_text(css("dialog"), "It will go to jonas")
    tab.type(css("textarea"), "The legs are cut.")

    // Jonas is given a box, either just before the press or while that's on its way.
    if each(true, false) {
      _ = order(cast.ann, "Box")
      wait(2s)
      tab.click("Reassign")
    } else {
      tab.set_network(:late_request(3s))
      tab.click("Reassign")
      _ = order(cast.ann, "Box")
    }

    wait(10s)
    expect cast.ticket(stool).apprentice == "lena"
    expect tab.has_text(css("dialog"), "It will go to emre")
      and tab.value(css("textarea")) == "The legs are cut."
    tab.set_network(:ok)
    tab.click("Reassign")
    expect cast.ticket(stool).apprentice == "emre" and tab.count(css("dialog")) == 0
    expect tab.is_visible("Stool no. 1 has been reassigned.")
  })
}

test "the order book lists every order, newest first, and finds one by its wishes" with test_tabs {
  play(() => {
    cast = assemble()
    box = order(cast.ann, "Box")
    _ = order(cast.master, "Stool", "For Frau Huber")
    cast.step(cast.master, box, :cancel, "No wood.")
    tab = cast.master.open_tab("/order-book")
    expect tab.texts(css("tbody td")) == [
      "2", "Stool", "Master For Frau Huber", "jonas", "Not begun", "Mar 1, 2027", "€18.50",
      "1", "Box", "ann", "lena", "Canceled", "Mar 1, 2027", "€9.00",
    ]

    tab.type(css("input[type=search]"), "huber")
    expect becomes_true(5s, () => tab.texts(css(".row-link")) == ["Stool"])
  })
}

test "the bench describes a piece as it was ordered, even once the product has changed"
    with test_tabs {
  play(() => {
    cast = assemble()
    change_product(cast.master, cast.stool, it => { it.description = "Beech, 45 cm high." })
    _ = order(cast.ann, "Stool")
    change_product(cast.master, cast.stool, it => {
      it.description = "Pine, 30 cm high."
      it.skills = [copy cast.sawing]
    })

    bench = cast.lena.open_tab("/bench")
    expect bench.is_visible("Beech, 45 cm high.")
      and bench.texts(css(".badges .badge")) == ["Sawing", "Gluing"]
  })
}
