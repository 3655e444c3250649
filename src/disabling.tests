// Disabling an account and canceling its orders.
import tasks
import test_tabs { BrowserTab, css }
import server/scenarios { TestClient, anonymous, becomes_true, checkpoint, kill, start, wait }
import ./account
import ./helpers/accounts { id_of, invited, joined, signed_in }
import ./helpers/cast {
  ask, book, fill_lenas_bench, FullShop, offered_to, open_with_suggested_catalog, order,
  see_through, seen_offer, set_usual_limit, step_call,
}
import ./helpers/mailbox { mail_to }
import ./main { play }
import ./model/order as orders { Stage }
import ./people
import ./pieces { Cancellations }
import ./records
import ./shop
import ./stories
import ./workshop

with scenarios

fn disable_and_cancel(master: TestClient, name: Str, reason: Str) -> Cancellations {
  master.send(Server.people.disable_and_cancel(id_of(master, name), reason))
}

// Every order's, with the oldest first.
fn stages(master: TestClient) -> List<Stage> {
  master.send(Server.workshop.order_book()).map(it => it.stage)
}

fn is_disabled(master: TestClient, name: Str) -> Bool {
  master.send(Server.people.list()).any(it => it.name == name and it.is_disabled)
}

fn bench_of(apprentice: TestClient) -> List<Text> {
  apprentice.send(Server.pieces.bench(none))
    .filter(it => it.stage.is_open())
    .map(it => copy it.name)
}

test "a prankster's places go to the waiting list, and not to his own request" {
  play(() => {
    master = open_with_suggested_catalog()
    _ = (invited("lena", :apprentice), invited("jonas", :apprentice))
    (ed, bo, cy) = (joined("ed"), joined("bo"), joined("cy"))
    set_usual_limit(master, 2)
    for _ in 0..4 { _ = order(ed, "Kitchen stool") }
    _ = (ask(ed, "Dovetailed box"), ask(bo, "Wall shelf"), ask(cy, "Picture frame"))
    since = checkpoint()

    expect disable_and_cancel(master, "ed", "Prank orders") == Cancellations { canceled: 4 }
    expect stages(master) == [:canceled, :canceled, :canceled, :canceled, :queued, :queued]
    expect book(master)[4..] == ["5 Wall shelf for bo by lena", "6 Picture frame for cy by jonas"]
    expect ["bo", "cy", "ed"].map(name => mail_to(name, since).size) == [1, 1, 0]
    expect offered_to(bo).size == 6

    master.send(Server.people.set_disabled(id_of(master, "ed"), false))
    expect signed_in("ed").send(Server.shop.my_requests()).map(it => copy it.status)
      == [:account_disabled]
    expect book(master).size == 6
  })
}

test "each unfinished order gets one entry, and its customer reads the reason once they're enabled"
    with test_tabs {
  play(() => {
    master = open_with_suggested_catalog()
    ((lena, _), ed) = (invited("lena", :apprentice), joined("ed"))
    ids = ["Bread board", "Kitchen stool", "Wall shelf", "Dovetailed box", "Picture frame"].map(
      name => order(ed, name)
    )
    see_through(master, lena, ids[0])
    master.send(step_call(master, ids[0], :hand_over))
    lena.send(step_call(master, ids[1], :start))
    for id in ids[2..4] { lena.send(step_call(master, id, :finish)) }
    master.send(step_call(master, ids[3], :send_back, "It gapes."))
    ed.send(Server.shop.cancel(ids[4]))
    wait(1h)
    (before, began) = (ids.map(id => master.send(Server.stories.one(id))), Clock.now())

    expect disable_and_cancel(master, "ed", "Moved away") == Cancellations { canceled: 3 }
    after = ids.map(id => master.send(Server.stories.one(id)))
    expect after[0] == before[0] and after[4] == before[4]
    for i in 1..4 {
      entry = after[i].history.last() else panic("it has no history")
      expect after[i].history == before[i].history + [copy entry]
      expect (entry.step, entry.by, entry.remark) == (:cancel, "Master", "Moved away")
      expect began <= entry.at <= Clock.now()
    }

    master.send(Server.people.set_disabled(id_of(master, "ed"), false))
    expect stages(master) == [:collected, :canceled, :canceled, :canceled, :canceled]
    expect signed_in("ed").open_tab("/orders").texts(css(".canceled"))
      == ["Canceled", "Canceled Moved away", "Canceled Moved away", "Canceled Moved away"]
  })
}

test "a counter order stays, whether or not they're still a master" {
  play(() => {
    master = open_with_suggested_catalog()
    ((lena, _), (otto, otto_id)) = (invited("lena", :apprentice), invited("otto"))
    _ = order(otto, "Kitchen stool")
    master.send(Server.people.set_role(otto_id, :master))
    _ = order(otto, "Wall shelf", "For Frau Weber")
    if each(false, true) { master.send(Server.people.set_role(otto_id, :customer)) }

    expect disable_and_cancel(master, "otto", "Left") == Cancellations { canceled: 1 }
    expect stages(master) == [:canceled, :queued] and bench_of(lena) == ["Wall shelf"]
  })
}

test "an apprentice's own order is canceled, and the pieces that she's making for others stay"
    with test_tabs {
  play(() => {
    master = open_with_suggested_catalog()
    ((lena, _), _, ann) =
      (invited("lena", :apprentice), invited("jonas", :apprentice), joined("ann"))
    _ = (order(lena, "Picture frame"), order(ann, "Kitchen stool"), order(ann, "Kitchen stool"))

    expect disable_and_cancel(master, "lena", "Left") == Cancellations { canceled: 1 }
    expect stages(master) == [:canceled, :queued, :queued]
    expect book(master) == [
      "1 Picture frame for lena by lena",
      "2 Kitchen stool for ann by jonas",
      "3 Kitchen stool for ann by lena",
    ]
    expect master.open_tab("/workshop").texts(css("#to-make .danger"))
      == ["lena has left the workshop."]
  })
}

test "it takes a master, a reason and someone else's account, and plain disabling cancels nothing" {
  play(() => {
    master = open_with_suggested_catalog()
    ((lena, _), (ed, ed_id), ann) = (invited("lena", :apprentice), invited("ed"), joined("ann"))
    _ = order(ed, "Kitchen stool")
    for blank in ["", " \n"] {
      expect disable_and_cancel(master, "ed", blank) fails e
        and e.message == "Tell the customer why."
    }

    for user in [copy lena, ann, ed] {
      expect user.send(Server.people.disable_and_cancel(ed_id, "Prank orders")) fails e
        and e.kind is :forbidden
    }

    expect signed_in("ed").send(Server.shop.my_orders()).map(it => it.progress) == [:ordered]
    expect disable_and_cancel(master, "master", "Retired") fails e and e.kind is :forbidden
    expect master.send(Server.people.disable_and_cancel("nobody", "Gone")) fails e
      and e.kind is :not_found

    master.send(Server.people.set_disabled(ed_id, true))
    expect is_disabled(master, "ed") and bench_of(lena) == ["Kitchen stool"]
  })
}

test "a master who is refused on their own account keeps what they had ordered for themselves" {
  play(() => {
    FullShop { master, ann, .. } = fill_lenas_bench("Bread board")
    master.send(Server.people.set_role(id_of(master, "ann"), :master))
    expect disable_and_cancel(ann, "ann", "Retired") fails e and e.kind is :forbidden
    expect stages(ann) == [:queued]
  })
}

test "someone who has never ordered is just disabled" {
  play(() => {
    (master, ann) = (open_with_suggested_catalog(), joined("ann"))
    expect disable_and_cancel(master, "ann", "Moved away") == Cancellations { canceled: 0 }
    expect ann.send(Server.shop.my_orders()) fails e and e.kind is :signed_out
    expect anonymous().send(Server.account.sign_in("ann@example.com", "a-password")) fails e
      and e.message == "That account has been disabled."
  })
}

test "a piece that has passed stays in its apprentice's record, and can still be handed over" {
  play(() => {
    master = open_with_suggested_catalog()
    ((lena, lena_id), ed) = (invited("lena", :apprentice), joined("ed"))
    stool = order(ed, "Kitchen stool")
    see_through(master, lena, stool)
    record = master.send(Server.records.one(lena_id))
    _ = order(ed, "Wall shelf")

    expect disable_and_cancel(master, "ed", "Moved away")
      == Cancellations { canceled: 1, passed: 1 }
    expect stages(master) == [:passed, :canceled]
    expect master.send(Server.records.one(lena_id)) == record
    master.send(step_call(master, stool, :hand_over))
  })
}

test "an account that's already disabled has its orders canceled, and is never mailed about it" {
  play(() => {
    master = fill_lenas_bench("Bread board").master
    (ann_id, since) = (id_of(master, "ann"), checkpoint())
    master.send(Server.people.set_disabled(ann_id, true))
    expect disable_and_cancel(master, "ann", "Prank orders") == Cancellations { canceled: 1 }
    master.send(Server.people.set_disabled(ann_id, false))
    expect mail_to("ann", since).is_empty()
  })
}

test "it happens whole or not at all, even if the server crashes" {
  play(() => {
    FullShop { master, ann, .. } = fill_lenas_bench("Bread board")
    set_usual_limit(master, 2)
    _ = (order(ann, "Tool tote"), ask(ann, "Kitchen stool"), ask(joined("bo"), "Wall shelf"))
    disabling = Server.people.disable_and_cancel(id_of(master, "ann"), "Prank orders")
    reply = simulate(() => master.post_call(disabling))
    kill()
    start([])

    waiting = master.send(Server.workshop.waiting()).size
    if is_disabled(master, "ann") {
      expect stages(master) == [:canceled, :canceled, :queued] and waiting == 0
      expect book(master)[2] == "3 Wall shelf for bo by lena"
    } else {
      expect stages(master) == [:queued, :queued] and waiting == 2 and reply.end != :status(200)
    }
  })
}

test "an order or a pass at the same moment either comes first or is refused" {
  play(() => {
    FullShop { master, lena, ann, anns, .. } = fill_lenas_bench("Bread board")
    (otto, _) = invited("otto", :master)
    set_usual_limit(master, none)
    lena.send(step_call(master, anns, :finish))
    ordering = Server.shop.place(seen_offer(ann, "Wall shelf"), "")
    passing = step_call(otto, anns, :pass)
    disabling = Server.people.disable_and_cancel(id_of(master, "ann"), "Prank orders")
    replies = simulate(only: [], () => tasks.map_index(3, i => match i {
      0 => ann.post_call(ordering)
      1 => otto.post_call(passing)
      else => master.post_call(disabling)
    }))

    var expected: List<Stage> = [if replies[1].status() < 300 { :passed } else { :canceled }]
    if replies[0].status() < 300 { expected.push(:canceled) }
    expect stages(master) == expected and is_disabled(master, "ann")
  })
}

// ## The master's screen

const question = "Why? They'll read this if they're enabled again."

fn open_dialog(tab: BrowserTab, name: Str) {
  tab.click("Change {name}@example.com")
  tab.click("Disable and cancel orders")
}

test "the master is asked once for a reason, and is told how many were canceled or left"
    with test_tabs {
  play(() => {
    master = open_with_suggested_catalog()
    ((lena, _), ed) = (invited("lena", :apprentice), joined("ed"))
    (unfinished, passed, told) = each(
      (0, 0, "No orders were canceled."),
      (1, 0, "1 order was canceled."),
      (3, 1, "3 orders were canceled. 1 has passed, and stays on the board."),
      (0, 2, "No orders were canceled. 2 have passed, and stay on the board."),
    )
    for _ in 0..passed { see_through(master, lena, order(ed, "Wall shelf")) }
    for _ in 0..unfinished { _ = order(ed, "Kitchen stool") }

    tab = master.open_tab("/people")
    open_dialog(tab, "ed")
    expect tab.has_text(css("dialog"), "ed, ed@example.com")
    for (refused, why) in [
      (Text(" "), "Tell the customer why."),
      ("m".repeat(501), "Keep this to 500 characters."),
    ] {
      tab.type(question, refused)
      tab.click("Disable and cancel")
      expect tab.is_visible(why) and not is_disabled(master, "ed")
    }

    tab.type(question, "Prank orders")
    tab.click("Disable and cancel")
    expect tab.is_visible("ed's account is disabled. {told}") and tab.count(css("dialog")) == 0
    expect tab.is_visible(css("td", text: "Disabled"))
    expect stages(master).count(it => it is :canceled) == unfinished
  })
}

test "the master can back out, and isn't offered it for their own account" with test_tabs {
  play(() => {
    master = fill_lenas_bench("Bread board").master
    tab = master.open_tab("/people")
    open_dialog(tab, "ann")
    tab.type(question, "Prank orders")
    tab.click("Not now")
    expect tab.count(css("dialog")) == 0
    expect stages(master) == [:queued] and not is_disabled(master, "ann")

    open_dialog(tab, "lena")
    expect tab.value(question) == ""
    tab.click("Not now")
    tab.click("Change master@example.com")
    expect tab.is_visible("Correct name") and not tab.is_visible("Disable and cancel orders")
  })
}

test "the count takes in what was ordered while the master typed, even if the reply is lost"
    with test_tabs {
  play(() => {
    FullShop { master, ann, .. } = fill_lenas_bench("Bread board")
    set_usual_limit(master, none)
    tab = master.open_tab("/people")
    open_dialog(tab, "ann")
    tab.type(question, "Prank orders")
    _ = order(ann, "Wall shelf")
    if each(false, true) {
      master.send(Server.people.set_disabled(id_of(master, "ann"), true))
    }

    tab.set_network(:lost_reply(1))
    tab.click("Disable and cancel")
    expect becomes_true(30s, () => {
      tab.is_visible("ann's account is disabled. 2 orders were canceled.")
    })
  })
}

test "it's still offered for an account that's already disabled" with test_tabs {
  play(() => {
    master = fill_lenas_bench("Bread board").master
    tab = master.open_tab("/people")
    tab.click("Change ann@example.com")
    tab.click("Disable")
    open_dialog(tab, "ann")
    tab.type(question, "Prank orders")
    tab.click("Disable and cancel")
    expect tab.is_visible("ann's account is disabled. 1 order was canceled.")
  })
}
