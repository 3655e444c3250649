import calls { Edit }
import server/access_test { Customer }
import server/scenarios { Reply, TestClient, anonymous }
import server/two_worlds
import ./apprentices
import ./helpers/accounts { invited, joined, signed_in }
import ./helpers/cast {
  add_product, add_skill, ask, assemble, Cast, order, seen_for_waiting_list, seen_offer,
  set_own_limit, set_own_target, set_usual_limit, step_call,
}
import ./main { play }
import ./model/catalog { Limit, Times }
import ./people
import ./setup
import ./shop
import ./workshop

// This fails if a user can see or change what's another's, or use what's only for the master. It
// finds each export by itself.
test "each route keeps users apart" with scenarios {
  set_time_limit(5m)
  access_test.run(play_with_workshop, set_up_users, [
    :shared("/_calls/account/join"),
    :shared("/_calls/reset/*"),
  ])
}

// Each of these plays a scene twice, changing only a secret, and fails if any route then sends an
// outsider something different.

test "only the master can tell what someone's email address is" with scenarios {
  set_time_limit(5m)
  two_worlds.run(play, worlds => {
    cast = assemble_with_waiting_list()
    Cast { master, ann, lena, .. } = cast
    _ = worlds.secretly_either(
      owner: master,
      outsiders: [ann, lena, anonymous()],
      () => master.post_call(Server.people.invite("Amy", "amelie@example.com", :customer)),
      () => master.post_call(Server.people.invite("Amy", "amalia@example.com", :customer)),
    )

    try_remaining_writes(cast, [ann, lena, anonymous()])
  })
}

test "a customer can't tell how an apprentice is doing, and nor can another apprentice"
    with scenarios {
  set_time_limit(5m)
  two_worlds.run(play, worlds => {
    cast = assemble_with_waiting_list()
    (anns_stool, masters_box) = (order(cast.ann, "Stool"), order(cast.master, "Box"))
    cast.step(cast.master, masters_box, :reassign)
    for id in [anns_stool, masters_box] { cast.step(cast.lena, id, :finish) }

    // The rules themselves show an apprentice which orders they get, and everyone when a product
    // closes. So Jonas gets no more, and Lena has plenty of sawing left in both worlds.
    cast.master.send(Server.apprentices.set_away(cast.jonas_id, true))
    _ = set_lenas_sawing(cast, none, 20)

    // In one world, Lena has a piece sent back, has another passed, and is told to saw more.
    outsiders = [copy cast.ann, copy cast.jonas, anonymous()]
    _ = worlds.secretly(owner: cast.lena, outsiders: outsiders, () => {
      cast.step(cast.master, anns_stool, :send_back, "It wobbles.")
      cast.step(cast.master, masters_box, :pass, "Well done.")
      set_lenas_sawing(cast, 20, 30)
    })

    try_remaining_writes(cast, outsiders)
  })
}

test "a customer can't tell what the master has said, whatever becomes of the piece"
    with scenarios {
  set_time_limit(5m)
  two_worlds.run(play, worlds => {
    cast = assemble_with_waiting_list()
    cast.master.send(Server.apprentices.set_away(cast.jonas_id, true))
    _ = set_lenas_sawing(cast, none, 20)
    ids = [1, 2, 3, 4].map(_ => order(cast.ann, "Stool"))
    cast.master.send(Server.apprentices.set_away(cast.jonas_id, false))
    _ = worlds.secretly_either(
      owner: cast.master,
      outsiders: [cast.ann, anonymous()],
      () => remark_at_every_step(cast, ids, "Good work."),
      () => remark_at_every_step(cast, ids, "Poor work."),
    )

    try_remaining_writes(cast, [cast.ann, anonymous()])
  })
}

test "only whoever asked and the masters can tell whose a request is, or what it says"
    with scenarios {
  set_time_limit(5m)
  two_worlds.run(play, worlds => {
    cast = assemble_with_waiting_list()
    (bo, cy) = (joined("bo"), joined("cy"))
    spoon = seen_for_waiting_list(bo, "Spoon")
    outsiders = [copy cast.ann, copy cast.lena, copy cast.jonas, anonymous()]
    _ = worlds.secretly_either(
      owner: cast.master,
      outsiders: outsiders,
      () => bo.post_call(Server.shop.ask(spoon, "In pink")),
      () => cy.post_call(Server.shop.ask(spoon, "In blue")),
    )

    try_remaining_writes(cast, outsiders)
  })
}

// Sends four of Lena's pieces back. One is then canceled, one passed, one collected and one
// reassigned.
fn remark_at_every_step(cast: Cast, ids: [Text], remark: Str) -> Reply {
  for id in ids {
    cast.step(cast.lena, id, :finish)
    cast.step(cast.master, id, :send_back, remark)
  }

  cast.step(cast.master, ids[0], :cancel, "No wood.")
  for id in ids[1..3] {
    cast.step(cast.lena, id, :finish)
    cast.step(cast.master, id, :pass, remark)
  }

  cast.step(cast.master, ids[2], :hand_over, remark)
  cast.master.post_call(step_call(cast.master, ids[3], :reassign, remark))
}

// Only Mia needs a spoon, and she has no room, so it takes requests.
fn assemble_with_waiting_list() -> Cast {
  cast = assemble()
  (carving, (_, mia_id)) = (add_skill(cast.master, "Carving", 0), invited("mia", :apprentice))
  _ = add_product(cast.master, "Spoon", 3, [carving])
  set_own_target(cast.master, mia_id, carving, 20)
  set_own_limit(cast.master, mia_id, 1)
  _ = order(cast.master, "Spoon")
  cast
}

fn set_lenas_sawing(cast: Cast, was: Times?, now: Times) -> Reply {
  change = Edit.of(was, some(now))
  cast.master.post_call(Server.apprentices.set_target(cast.lena_id, cast.sawing, change))
}

// `two_worlds` can't work out the arguments for these by itself.
fn try_remaining_writes(cast: Cast, outsiders: [TestClient]) {
  for outsider in outsiders {
    _ = outsider.post_call(Server.shop.place(seen_offer(outsider, "Stool"), ""))
    _ = outsider.post_call(Server.shop.ask(seen_for_waiting_list(outsider, "Spoon"), ""))
    _ = outsider.post_call(Server.setup.set_collection(Edit.of("", "My house")))
    _ = outsider.post_call(Server.apprentices.set_limit(cast.lena_id, Edit<Limit?>.of(none, 1)))
    _ = outsider.post_call(Server.setup.add_suggested_catalog())
  }
}

// The catalog and the apprentices belong to no one customer, so they're made before either comes.
fn play_with_workshop(scene: fn()) {
  play(() => {
    master = signed_in("master")
    _ = add_product(master, "Stool", 18, [add_skill(master, "Sawing", 99)])
    (_, lena_id) = invited("lena", :apprentice)

    // Only Jonas needs a shelf, and he has no room, so it takes requests.
    planing = add_skill(master, "Planing", 99)
    _ = add_product(master, "Shelf", 20, [planing])
    set_own_target(master, lena_id, planing, 0)
    set_own_limit(master, invited("jonas", :apprentice).1, 1)
    _ = order(master, "Shelf")
    scene()
  })
}

// These list what each role may use, so that a route that's added later has to refuse them too.
const for_customers = "/_calls/account/* /_calls/reset/* /_calls/shop/* /_calls/setup/collection /_calls/session /_calls/sign_out"

const for_apprentices = "{for_customers} /_calls/records/mine /_calls/pieces/* /_calls/stories/one"

// This is called for each of two users, on one server. If the test can't make an export work, it
// prints a line to add here, and a release waits for that.
fn set_up_users(name: Str) -> Customer {
  (user, signed_out) = (joined(name), joined("old-{name}"))
  (master, lena) = (signed_in("master"), signed_in("lena"))
  expect signed_out.post("/_calls/sign_out", "").status() == 204
  (leaver, leaver_id) = invited("left-{name}", :master)
  _ = order(user, "Stool", "From {name}")
  take_each_step(master, lena, user)
  wait_for_a_shelf(master, user, name)
  Customer {
    people: [user],
    staff: [copy master, copy lena],
    staff_only: ["/_calls/* except {for_customers}"],
    refused: [
      (signed_out, "/_calls/account/my_name"),
      (lena, "/_calls/* except {for_apprentices}"),
    ],
    leavers: [(leaver, master.new_call(Server.people.set_disabled(leaver_id, true)))],
  }
}

// The test can't work out by itself which step a piece is ready for.
fn take_each_step(master: TestClient, lena: TestClient, customer: TestClient) {
  (made, canceled) = (order(customer, "Stool"), order(customer, "Stool"))
  for step in [Step.start, :finish, :send_back, :finish, :pass, :hand_over] {
    user = if step is :start | :finish { lena } else { master }
    user.send(step_call(master, made, step, "A remark."))
  }

  master.send(step_call(master, canceled, :cancel, "No wood."))
}

// The last request is still waiting when the others try it.
fn wait_for_a_shelf(master: TestClient, customer: TestClient, name: Str) {
  set_usual_limit(master, 20)
  set_usual_limit(master, none)
  customer.send(Server.shop.withdraw(ask(customer, "Shelf", "From {name}")))
  master.send(Server.workshop.decline(ask(customer, "Shelf", "From {name}"), "Sorry, {name}."))
  _ = ask(customer, "Shelf", "From {name}")
}
