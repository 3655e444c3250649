import tasks
import test_tabs { css }
import server/scenarios { TestClient, anonymous, checkpoint, kill, start, wait }
import ./helpers/accounts { follow_link, invited, joined, send_invitation }
import ./helpers/cast {
  assemble, Cast, fill_lenas_bench, FullShop, maker_of, offered_to, open_with_suggested_catalog,
  order, step_call,
}
import ./main { play }
import ./people
import ./records
import ./reset
import ./stories

with scenarios

test "an apprentice's record follows their account" {
  play(() => {
    cast = assemble()
    (master, id) = (copy cast.master, copy cast.lena_id)
    (_, bo_id) = invited("bo")
    expect master.send(Server.records.everyone()).map(it => copy it.name) == ["lena", "jonas"]

    master.send(Server.people.set_role(bo_id, :apprentice))
    master.send(Server.apprentices.set_away(cast.jonas_id, true))
    master.send(Server.people.set_role(cast.jonas_id, :apprentice))
    master.send(each(Server.people.set_disabled(id, true), Server.people.set_role(id, :customer)))
    expect master.send(Server.records.everyone()).map(it => it.presence) == [:left, :away, :present]
    expect master.send(Server.apprentices.set_away(id, false)) fails e
      and e.message.contains("They've left")

    master.send(Server.people.set_disabled(id, false))
    master.send(Server.people.set_role(id, :apprentice))
    expect master.send(Server.records.one(id)).presence is :present
  })
}

test "withdrawing an apprentice's invitation takes them off the list" {
  play(() => {
    Cast { master, ann, .. } = assemble()
    master.send(Server.people.invite("Typo", "typo@example.com", :apprentice))
    box = order(ann, "Box")
    master.send(Server.people.withdraw(master.send(Server.records.everyone())[2].id))
    expect master.send(Server.records.everyone()).size == 2
    expect master.send(Server.stories.one(box)).contenders.map(it => copy it.name)
      == ["lena", "jonas"]
  })
}

test "the master gives one apprentice a number of their own, and takes it back" with test_tabs {
  play(() => {
    cast = assemble()
    tab = cast.master.open_tab("/apprentices")
    tab.click("lena")
    tab.click("Change the number for Sawing")
    tab.type("Their own number", "5")
    tab.click("Save")
    expect tab.texts(css(".tally")) == ["0 of 5 passed", "0 of 1 passed"]
    expect cast.jonas.send(Server.records.mine()).to_practice == 3

    tab.click("Change the number for Sawing")
    tab.type("Their own number", "")
    tab.click("Save")
    expect tab.texts(css(".tally")) == ["0 of 2 passed", "0 of 1 passed"]
  })
}

test "the master marks an apprentice as away, and as back" with test_tabs {
  play(() => {
    cast = assemble()
    tab = cast.master.open_tab("/apprentices/{cast.lena_id}")
    tab.click("Mark as away")
    expect cast.lena.send(Server.records.mine()).presence is :away
    tab.click("Mark as back")
    expect cast.lena.send(Server.records.mine()).presence is :present
  })
}

test "an apprentice can't read another's record or change their own, and a customer reads none" {
  play(() => {
    cast = assemble()
    for user in [copy cast.jonas, copy cast.ann] {
      expect user.send(Server.records.one(cast.lena_id)) fails e and e.kind is :forbidden
      expect user.send(Server.records.everyone()) fails e and e.kind is :forbidden
    }

    expect cast.ann.send(Server.records.mine()) fails e and e.kind is :forbidden
    easier = Server.apprentices.set_target(cast.lena_id, cast.sawing, Edit.of(none, some(0)))
    expect cast.lena.send(easier) fails e and e.kind is :forbidden
    expect cast.lena.send(Server.apprentices.set_away(cast.lena_id, true)) fails e
      and e.kind is :forbidden
  })
}

test "someone who has left gets no orders, and keeps no product open" {
  play(() => {
    cast = assemble()
    cast.master.send(Server.people.set_disabled(cast.lena_id, true))
    _ = order(cast.ann, "Box")
    expect cast.queues() == [0, 1] and cast.on_offer() == ["Stool"]
  })
}

test "a former apprentice is listed apart, and their screen still has their pieces" with test_tabs {
  play(() => {
    FullShop { master, lena_id, .. } = fill_lenas_bench("Kitchen stool")
    master.send(Server.people.set_role(lena_id, :customer))
    tab = master.open_tab("/apprentices")
    expect tab.texts(css("section h2")) == ["Former apprentices"]
    expect tab.texts(css("section a")) == ["lena"] and tab.count(css(".records li")) == 0
    expect tab.has_text(css("section .summary"), "0 of 34 practices passed")

    tab.click("lena")
    expect tab.is_visible("Has left") and not tab.is_visible("Mark as away")
    expect tab.texts(css("#to-make h3")) == ["Kitchen stool no. 1"]
  })
}

// ## Invitations

test "an invited apprentice takes orders only once they've chosen a password" {
  play(() => {
    master = open_with_suggested_catalog()
    ((lena, _), ann) = (invited("lena", :apprentice), joined("ann"))
    for _ in 0..3 {
      stool = order(ann, "Kitchen stool")
      lena.send(step_call(master, stool, :finish))
      master.send(step_call(master, stool, :pass))
    }

    mia = send_invitation(master, "mia", :apprentice)
    for _ in 0..3 {
      expect maker_of(master, order(ann, "Kitchen stool")) == "lena"
    }

    expect not offered_to(ann).has("Kitchen stool")

    _ = mia.accept()
    if each(false, true) {
      kill()
      start([])
    }

    expect offered_to(ann).has("Kitchen stool")
    expect maker_of(master, order(ann, "Kitchen stool")) == "mia"
  })
}

fn expect_shop_is_closed(master: TestClient) {
  expect offered_to(master).is_empty()
  board = master.open_tab("/workshop")
  expect board.texts(css(".stats dd")) == ["0", "0", "€0.00"]
  board.close()
}

test "nothing that the master does opens the shop for someone who hasn't accepted" with test_tabs {
  play(() => {
    master = open_with_suggested_catalog()
    id = copy send_invitation(master, "mia", :apprentice).id
    expect_shop_is_closed(master)
    expect master.open_tab("/apprentices").texts(css(".records .badge")) == ["Invited"]
    for is_disabled in [true, false] { master.send(Server.people.set_disabled(id, is_disabled)) }
    expect_shop_is_closed(master)
    for role in [Role.customer, :apprentice] { master.send(Server.people.set_role(id, role)) }
    expect_shop_is_closed(master)

    mia = send_invitation(master, "mia", :apprentice)
    tab = master.open_tab("/apprentices/{id}")
    expect tab.is_visible("mia gets no orders until they've accepted their invitation.")
    tab.click("Mark as away")
    expect master.open_tab("/apprentices").texts(css(".records .badge")) == ["Invited", "Away"]
    _ = mia.accept()
    expect_shop_is_closed(master)
    expect master.open_tab("/apprentices").texts(css(".records .badge")) == ["Away"]

    tab.click("Mark as back")
    expect master.open_tab("/workshop").texts(css(".stats dd")) == ["6", "1", "€0.00"]
  })
}

test "an invited apprentice isn't next in line, but is enrolled from their invitation" {
  play(() => {
    master = open_with_suggested_catalog()
    mia = send_invitation(master, "mia", :apprentice)
    _ = invited("jonas", :apprentice)
    ann = joined("ann")
    stool = order(ann, "Kitchen stool")
    expect maker_of(master, stool) == "jonas"
    expect master.send(step_call(master, stool, :reassign)) fails e
      and e.message == "No other apprentice is taking orders."

    master.send(step_call(master, stool, :cancel, "No beech."))
    _ = mia.accept()
    expect maker_of(master, order(ann, "Kitchen stool")) == "mia"
  })
}

test "choosing a password doesn't enroll anyone, or bring them back" {
  play(() => {
    cast = assemble()
    cast.master.send(Server.apprentices.set_away(cast.lena_id, true))
    cast.master.send(Server.people.set_role(cast.jonas_id, :customer))
    wait(11m)  // Links are at least ten minutes apart.
    for name in ["lena", "jonas", "ann"] {
      since = checkpoint()
      anonymous().send(Server.reset.send_link("{name}@example.com"))
      follow_link(name, since, "another-password")
    }

    expect cast.master.send(Server.records.everyone()).map(it => it.presence) == [:away, :left]
  })
}

test "an apprentice takes orders just if their password was saved, even if the server crashes" {
  play(() => {
    master = open_with_suggested_catalog()
    mia = send_invitation(master, "mia", :apprentice)
    _ = simulate(() => anonymous().post_call(Server.reset.set_password(mia.code, "a-password")))
    is_invited = master.send(Server.people.list())[1].is_invited
    expect offered_to(master).size == if is_invited { 0 } else { 6 }
  })
}

test "if the master marks someone as away just as they accept, both are saved" {
  play(() => {
    master = open_with_suggested_catalog()
    mia = send_invitation(master, "mia", :apprentice)
    moves = [
      (anonymous(), Server.reset.set_password(mia.code, "a-password")),
      (copy master, Server.apprentices.set_away(mia.id, true)),
    ]

    _ = simulate(only: [], () => tasks.map_index(2, i => moves[i].0.post_call(moves[i].1)))
    record = master.send(Server.records.one(mia.id))
    expect record.presence is :away and not record.is_invited
  })
}
