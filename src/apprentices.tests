import calls { Seen }
import test_tabs { css }
import server/scenarios { kill, start }
import ./account { joined }
import ./cast {
  assemble, Cast, maker_of, offered_to, open_with_suggested_catalog, order, step_call,
}
import ./main { play }
import ./people { invited, send_invitation }
import ./records
import ./workshop
import ./stories

with scenarios

test "an apprentice's record follows their account" {
  play(() => {
    cast = assemble()
    (master, id) = (copy cast.master, copy cast.lena_id)
    (_, bo_id) = invited("bo")
    expect master.send(Server.records.everyone()).map(it => copy it.name) == ["lena", "jonas"]

    master.send(Server.people.set_role(bo_id, :apprentice))
    master.send(Server.apprentices.set_away(cast.jonas_id, true))
    master.send(Server.people.set_role(cast.jonas_id, :apprentice))
    master.send(each(Server.people.set_disabled(id, true), Server.people.set_role(id, :customer)))
    expect master.send(Server.records.everyone()).map(it => it.presence) == [:left, :away, :present]
    expect master.send(Server.apprentices.set_away(id, false)) fails e
      and e.message.contains("They've left")

    master.send(Server.people.set_disabled(id, false))
    master.send(Server.people.set_role(id, :apprentice))
    expect master.send(Server.records.one(id)).presence is :present
  })
}

test "withdrawing an apprentice's invitation takes them off the list, but not out of history" {
  play(() => {
    Cast { master, ann, .. } = assemble()
    master.send(Server.people.invite("Typo", "typo@example.com", :apprentice))
    box = order(ann, "Box")
    master.send(Server.people.withdraw(master.send(Server.records.everyone())[2].id))
    expect master.send(Server.records.everyone()).size == 2
    expect master.send(Server.stories.one(box)).contenders[2].name == "Typo"
  })
}

test "the master gives one apprentice a number of their own, and takes it back" with test_tabs {
  play(() => {
    cast = assemble()
    tab = cast.master.open_tab("/apprentices")
    tab.click("lena")
    tab.click("Change the number for Sawing")
    tab.type("Their own number", "5")
    tab.click("Save")
    expect tab.texts(css(".tally")) == ["0 of 5 passed", "0 of 1 passed"]
    expect cast.jonas.send(Server.records.mine()).to_practice == 3

    tab.click("Change the number for Sawing")
    tab.type("Their own number", "")
    tab.click("Save")
    expect tab.texts(css(".tally")) == ["0 of 2 passed", "0 of 1 passed"]
  })
}

test "the master marks an apprentice as away, and as back" with test_tabs {
  play(() => {
    cast = assemble()
    tab = cast.master.open_tab("/apprentices/{cast.lena_id}")
    tab.click("Mark as away")
    expect cast.lena.send(Server.records.mine()).presence is :away
    tab.click("Mark as back")
    expect cast.lena.send(Server.records.mine()).presence is :present
  })
}

test "an apprentice can't read another's record or change their own, and a customer reads none" {
  play(() => {
    cast = assemble()
    for user in [copy cast.jonas, copy cast.ann] {
      expect user.send(Server.records.one(cast.lena_id)) fails e and e.kind is :forbidden
      expect user.send(Server.records.everyone()) fails e and e.kind is :forbidden
    }

    expect cast.ann.send(Server.records.mine()) fails e and e.kind is :forbidden
    easier = Server.apprentices.set_target(cast.lena_id, cast.sawing, Edit.of(none, some(0)))
    expect cast.lena.send(easier) fails e and e.kind is :forbidden
    expect cast.lena.send(Server.apprentices.set_away(cast.lena_id, true)) fails e
      and e.kind is :forbidden
  })
}

test "someone who has left gets no orders, and keeps no product open" {
  play(() => {
    cast = assemble()
    cast.master.send(Server.people.set_disabled(cast.lena_id, true))
    _ = order(cast.ann, "Box")
    expect cast.queues() == [0, 1] and cast.on_offer() == ["Stool"]
  })
}

test "a piece isn't lost if its apprentice's invitation is withdrawn" {
  play(() => {
    cast = assemble()
    cast.master.send(Server.people.invite("Typo", "typo@example.com", :apprentice))
    boxes = [1, 2, 3].map(_ => order(cast.ann, "Box"))
    cast.master.send(Server.people.withdraw(cast.master.send(Server.records.everyone())[2].id))

    stranded = copy cast.master.send(Server.workshop.board())[2]
    expect stranded.id == boxes[2] and stranded.apprentice == "Typo" and stranded.presence is :left
    cast.step(cast.master, stranded.id, :reassign)
    expect cast.queues() == [2, 1, 0]
  })
}

// ## Invitations

test "an invited apprentice takes orders only once they've chosen a password" {
  play(() => {
    master = open_with_suggested_catalog()
    ((lena, _), ann) = (invited("lena", :apprentice), joined("ann"))
    for _ in 0..3 {
      stool = order(ann, "Kitchen stool")
      lena.send(step_call(master, stool, :finish))
      master.send(step_call(master, stool, :pass))
    }

    mia = send_invitation(master, "mia", :apprentice)
    for _ in 0..3 {
      expect maker_of(master, order(ann, "Kitchen stool")) == "lena"
    }

    expect not offered_to(ann).has("Kitchen stool")

    _ = mia.accept()
    if each(false, true) {
      kill()
      start([])
    }

    expect offered_to(ann).has("Kitchen stool")
    expect maker_of(master, order(ann, "Kitchen stool")) == "mia"
  })
}
