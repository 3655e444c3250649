// These tests break each rule on purpose. The mutations never do, so nothing else would notice if
// one were weakened.
import ./model/order { Event, Stage, Standing, Step }
import ./model/request { Status }

fn sample_state() -> State {
  var sample = State {}
  sample.skills.insert("saw", Skill { name: "Sawing", target: 2 })
  sample.skills.insert("glue", Skill { name: "Gluing", target: 1 })
  sample.products.insert("box", box())
  for id in ["jonas", "lena"] {
    sample.apprentices.insert(id, Apprentice { enrolled_at: Moment.epoch(), presence: :present })
  }

  sample
}

// Lena has Ann's order, whose id is "1".
fn with_order(stage: Stage, history: List<Event> = []) -> State {
  var sample = sample_state()
  sample.orders.insert("1", Private("lena", Order { ..anns_box(stage), history }))
  sample
}

fn anns_box(stage: Stage = :queued) -> Order {
  Order {
    number: 1,
    customer_id: "ann",
    product_id: "box",
    name: "Box",
    description: "",
    drawing: :box,
    price: 12,
    skills: ["saw"],
    wishes: "",
    placed_at: Moment.epoch(),
    standings: [],
    stage,
  }
}

fn box() -> Product {
  Product {
    name: "Box",
    description: "",
    drawing: :box,
    price: 12,
    skills: ["saw"],
    is_listed: true,
  }
}

table role_of(user_id: Str) -> Role {
  "master"          => :master
  "lena" or "jonas" => :apprentice
  else              => :customer
}

fn tx_of(user_id: Str) -> saved_state.Tx {
  saved_state.fake_tx(user_id, Moment.epoch(), role_of(user_id).rank())
}

// Returns the rule that stops `user_id` from making this edit to `before`, or "" if none does.
fn broken_rule(before: State, user_id: Str, make_edit: fn(edit State)) -> Text {
  rule_broken_in(tx_of(user_id), before, make_edit)
}

fn rule_broken_in(take tx: saved_state.Tx, before: State, make_edit: fn(edit State)) -> Text {
  var after = copy before
  make_edit(edit after)
  saved_state.run_rules(before, after, edit tx)
  if tx.broken_rule is some(rule) { "{rule.text()}" } else { "" }
}

test "only the master can set someone else's name" {
  expect broken_rule(State {}, each("ann", "master"), db => db.names.put("ann", "Ann")) == ""
  expect broken_rule(State {}, "lena", db => db.names.put("ann", "Ann"))
    == "only the master can set someone else's name"
}

test "only the master renames someone who is or has been an apprentice" {
  rule = "only the master renames someone who is or has been an apprentice"
  var before = State {}
  before.names.insert("lena", "Lena")
  presence: Presence = each(:present, :away, :left)
  before.apprentices.insert("lena", Apprentice { enrolled_at: Moment.epoch(), presence })
  expect broken_rule(before, "master", db => db.names.put("lena", "Lena Vogt")) == ""
  expect broken_rule(before, "lena", db => db.names.put("lena", "Lena Vogt")) == rule
  expect broken_rule(before, "lena", db => db.names.remove("lena")) == rule
}

test "only the master changes the catalog" {
  rule = "only the master changes the catalog"
  expect broken_rule(sample_state(), "master", db => db.skills.remove("glue")) == ""
  expect broken_rule(sample_state(), each("ann", "lena"), db => db.skills.remove("glue")) == rule
  expect broken_rule(sample_state(), "lena", db => db.products.put("box2", box())) == rule
  expect broken_rule(sample_state(), "ann", db => { db.collection = "My house" }) == rule
}

test "a product's skills exist" {
  rule = "a product's skills exist"
  expect broken_rule(sample_state(), "master", db => db.skills.remove("saw")) == rule
  odd = Product { ..box(), skills: ["saw", "juggle"] }
  expect broken_rule(sample_state(), "master", db => db.products.put("box", odd)) == rule
}

test "only the master enrolls apprentices and sets their numbers" {
  user_id = each("master", "lena")
  rule = if user_id == "master" {
    ""
  } else {
    "only the master enrolls apprentices and sets their numbers"
  }

  away = Apprentice { enrolled_at: Moment.epoch(), presence: :away }
  expect broken_rule(sample_state(), user_id, db => db.apprentices.put("lena", away)) == rule
  targets = Private("lena", OwnTargets {})
  expect broken_rule(sample_state(), user_id, db => db.own_targets.put("lena", targets)) == rule
}

test "only the master sets bench limits" {
  user_id = each("master", "lena", "ann", "")
  rule = if user_id == "master" { "" } else { "only the master sets bench limits" }
  expect broken_rule(sample_state(), user_id, db => { db.usual_limit = 3 }) == rule
  limited = Apprentice { enrolled_at: Moment.epoch(), presence: :present, own_limit: 3 }
  expect broken_rule(sample_state(), user_id, db => db.apprentices.put("lena", limited)) == rule
}

test "an order keeps its terms, and is never deleted" {
  rule = "an order keeps its terms, and is never deleted"
  expect broken_rule(with_order(:queued), "master", db => db.orders.remove("1")) == rule
  altered = each(
    Order { ..anns_box(), price: 99 },
    Order { ..anns_box(), name: "Crate" },
    Order { ..anns_box(), skills: ["glue"] },
    Order { ..anns_box(), customer_id: "bo" },
    Order { ..anns_box(), is_counter_order: true },
    Order { ..anns_box(), wishes: "In pink" },
    Order { ..anns_box(), description: "Plywood" },
    Order { ..anns_box(), number: 7 },
    Order { ..anns_box(), drawing: :stool },
    Order { ..anns_box(), product_id: "throne" },
    Order { ..anns_box(), placed_at: Moment.epoch() + 1h },
    Order { ..anns_box(), standings: [Standing { apprentice_id: "lena", gain: 9, queue: 0 }] },
  )
  expect broken_rule(
    with_order(:queued),
    each("master", "lena", "ann", "bo"),
    db => db.orders.put("1", Private("lena", altered)),
  ) == rule
}

fn placing(before: State, apprentice_id: Str, order: Order = anns_box()) -> Text {
  numbered = Order { ..order, number: before.orders.size() + 1 }
  broken_rule(before, "ann", db => db.orders.insert("2", Private(apprentice_id, numbered)))
}

test "an order is its sender's, for a product as it's listed" {
  rule = "an order is its sender's, for a product as it's listed"
  expect placing(sample_state(), "lena") == ""
  odd = each(
    Order { ..anns_box(), name: "Crate" },
    Order { ..anns_box(), description: "Plywood" },
    Order { ..anns_box(), drawing: :stool },
    Order { ..anns_box(), price: 0 },
    Order { ..anns_box(), skills: ["glue"] },
    Order { ..anns_box(), customer_id: "bo" },
    Order { ..anns_box(), is_counter_order: true },
    Order { ..anns_box(), product_id: "throne" },
    anns_box(:passed),
  )
  expect placing(sample_state(), "lena", odd) == rule

  unmarked = Private("lena", Order { ..anns_box(), customer_id: "master" })
  expect broken_rule(sample_state(), "master", db => db.orders.insert("1", unmarked)) == rule

  var unlisted = sample_state()
  unlisted.products.put("box", Product { ..box(), is_listed: false })
  expect placing(unlisted, "lena") == rule
}

test "a new order has the next number, and the time" {
  rule = "a new order has the next number, and the time"
  repeat = Private("jonas", anns_box())
  expect broken_rule(with_order(:queued), "ann", db => db.orders.insert("2", repeat)) == rule
  misdated = Order { ..anns_box(), placed_at: Moment.epoch() + 1h }
  expect placing(sample_state(), "lena", misdated) == rule
}

test "an order goes to the apprentice who gains the most" {
  rule = "an order goes to the apprentice who gains the most"
  expect placing(with_order(:queued), "jonas") == ""
  expect placing(with_order(:queued), each("lena", "ann")) == rule

  // One passed box is now enough, so Lena has nothing to gain, even when she's the only one there.
  var covered = with_order(:passed)
  covered.skills.put("saw", Skill { name: "Sawing", target: 1 })
  expect placing(covered, "lena") == rule
  covered.apprentices.put("jonas", Apprentice { enrolled_at: Moment.epoch(), presence: :away })
  expect placing(covered, each("lena", "jonas")) == rule
}

test "no new order goes to an apprentice without room" {
  rule = "an order goes to the apprentice who gains the most"
  var full = with_order(:finished)
  full.usual_limit = 1
  expect placing(full, "jonas") == "" and placing(full, "lena") == rule
  full.apprentices.put("jonas", Apprentice { enrolled_at: Moment.epoch(), presence: :away })
  expect placing(full, "lena") == rule
  full.usual_limit = 2
  expect placing(full, "lena") == ""
}

// Adds an account that has no password yet, and returns its id.
fn add_invitee(edit tx: saved_state.Tx) -> Text {
  copy members.add_account(edit tx, "mia", members.no_password(), database).id
}

test "an apprentice is invited until they've chosen a password" {
  rule = "an apprentice is invited until they've chosen a password"
  var tx = tx_of(each("master", "lena", "")), before = sample_state()
  mia = add_invitee(edit tx)
  accepted = Apprentice { enrolled_at: Moment.epoch(), presence: :away }
  for id in [copy mia, "lena"] {
    before.apprentices.put(id, Apprentice { ..accepted, is_invited: true })
  }

  expect rule_broken_in(tx, before, db => db.apprentices.put(mia, accepted)) == rule

  back = Apprentice { ..accepted, presence: :present }
  expect broken_rule(before, "lena", db => db.apprentices.put("lena", back))
    == "only the master enrolls apprentices and sets their numbers"
}

test "no order is given to someone who hasn't chosen a password" {
  var tx = tx_of("ann"), before = sample_state()
  mia = add_invitee(edit tx)
  before.apprentices.insert(mia, Apprentice { enrolled_at: Moment.epoch(), presence: :present })
  expect rule_broken_in(tx, before, db => db.orders.insert("1", Private(mia, anns_box())))
    == "no order is given to someone who hasn't chosen a password"
}

fn event(by: Str, step: Step, remark: Str = "") -> Event {
  Event { at: Moment.epoch(), by, step, remark }
}

// Has `user_id` save Lena's piece as `maker`'s, with this stage and history.
fn saving(before: State, user_id: Str, maker: Str, stage: Stage, history: List<Event>) -> Text {
  saved = Private(maker, Order { ..anns_box(stage), history })
  broken_rule(before, user_id, db => db.orders.put("1", saved))
}

// Has `user_id` move Lena's piece from one stage to another, and leave it with `maker`.
fn moving(user_id: Str, from: Stage, to: Stage, maker: Str = "lena") -> Text {
  step = if maker == "lena" { step_to(to) } else { :reassign }
  saving(with_order(from), user_id, maker, to, [event(user_id, step)])
}

table step_to(stage: Stage) -> Step {
  :queued    => :reassign
  :started   => :start
  :finished  => :finish
  :sent_back => :send_back
  :passed    => :pass
  :collected => :hand_over
  :canceled  => :cancel
}

test "only its apprentice begins or finishes a piece" {
  stage: Stage = each(:started, :finished)
  expect moving("lena", :queued, stage) == ""
  expect moving(each("jonas", "ann", "master"), :queued, stage)
    == "only its apprentice begins or finishes a piece"
}

test "only the master passes or sends back a finished piece" {
  rule = "only the master passes or sends back a finished piece"
  verdict: Stage = each(:passed, :sent_back)
  expect moving("master", :finished, verdict) == ""
  expect moving(each("lena", "jonas", "ann"), :finished, verdict) == rule
  expect moving("master", :started, verdict) == rule
}

test "nobody passes a piece that they made" {
  as_master = saved_state.fake_tx("lena", Moment.epoch(), Role.master.rank())
  passed = Private("lena", Order { ..anns_box(:passed), history: [event("lena", :pass)] })
  expect rule_broken_in(as_master, with_order(:finished), db => db.orders.put("1", passed))
    == "nobody passes a piece that they made"
}

test "the master hands over only what has passed" {
  rule = "the master hands over only what has passed"
  expect moving("master", :passed, :collected) == ""
  expect moving("master", :finished, :collected) == rule
    and moving("lena", :passed, :collected) == rule
}

test "passed practice is never taken away" {
  rule = "passed practice is never taken away"
  expect moving("master", each(:passed, :collected), :queued) == rule
  moved = Private("jonas", anns_box(:passed))
  expect broken_rule(with_order(:passed), "master", db => db.orders.put("1", moved)) == rule
}

test "only the master, or its customer before it's begun, cancels an order" {
  rule = "only the master, or its customer before it's begun, cancels an order"
  expect moving("ann", :queued, :canceled) == "" and moving("master", :finished, :canceled) == ""
  expect moving("ann", :started, :canceled) == rule
  expect moving(each("bo", "lena"), :queued, :canceled) == rule

  // Ann placed this one while she was a master.
  placed = Order { ..anns_box(), is_counter_order: true }
  canceled = Order { ..placed, stage: :canceled, history: [event("ann", :cancel)] }
  var before = sample_state()
  before.orders.insert("1", Private("lena", placed))
  expect broken_rule(before, "ann", db => db.orders.put("1", Private("lena", canceled))) == rule
}

test "only the master reassigns a piece" {
  expect moving("master", :queued, :queued, maker: "jonas") == ""
  expect moving(each("lena", "jonas", "ann"), :queued, :queued, maker: "jonas")
    == "only the master reassigns a piece"
}

test "a piece only moves forward, and stays canceled" {
  rule = "a piece only moves forward, and stays canceled"
  expect moving("bo", each(:canceled, :finished), :queued) == rule
  expect moving("ann", :started, :queued) == rule
  expect moving("lena", :canceled, :finished) == rule
}

test "only a piece that's still to be made is reassigned, as it is" {
  rule = "only a piece that's still to be made is reassigned, as it is"
  expect moving("master", :finished, each(:finished, :passed, :sent_back), maker: "jonas") == rule
  expect moving("master", each(:queued, :canceled), :canceled, maker: "jonas") == rule
}

test "a piece counts for the apprentice who finished it" {
  rule = "a piece counts for the apprentice who finished it"
  finished = with_order(:finished, [event("lena", :finish)])
  passing = event("master", :pass)
  expect saving(finished, "master", "lena", :passed, [event("lena", :finish), passing]) == ""
  expect saving(finished, "master", "lena", :passed, [event("jonas", :finish), passing]) == rule
  expect saving(with_order(:started), "lena", "lena", :finished, [event("jonas", :finish)]) == rule
}

test "each step is added to the history, and nothing else is" {
  rule = "each step is added to the history, and nothing else is"
  (scolding, finishing) = (event("master", :send_back, "It wobbles."), event("lena", :finish))
  before = with_order(:sent_back, [scolding])
  expect saving(before, "lena", "lena", :finished, [scolding, finishing]) == ""

  untrue: List<Event> = each(
    [finishing],
    [event("master", :send_back, "Lovely."), finishing],
    [scolding, event("master", :pass), finishing],
    [scolding, Event { ..finishing, at: Moment.epoch() + 1h }],
  )
  expect saving(before, "lena", "lena", :finished, untrue) == rule
  expect saving(before, "master", "lena", :canceled, [scolding]) == rule
  expect saving(before, "master", "lena", :canceled, [scolding, event("ann", :cancel)]) == rule
  expect saving(before, "bo", "lena", :sent_back, []) == rule
  expect placing(sample_state(), "lena", Order { ..anns_box(), history: [scolding] }) == rule
}

// Each test above tries one rule, so none of them would notice a move that no rule is about.
test "of all the moves that anyone could make with a piece, the rules accept just these" {
  var accepted = List<Text>()
  for user_id in ["", "bo", "ann", "jonas", "lena", "master"] {
    for from in Stage.all { accepted.append(accepted_moves(user_id, from)) }
  }

  expect accepted == [
    "ann may cancel: queued to canceled, with lena",
    "lena may start: queued to started, with lena",
    "lena may finish: queued to finished, with lena",
    "lena may finish: started to finished, with lena",
    "lena may finish: sent_back to finished, with lena",
    "master may reassign: queued to queued, with jonas",
    "master may cancel: queued to canceled, with lena",
    "master may reassign: started to started, with jonas",
    "master may cancel: started to canceled, with lena",
    "master may send_back: finished to sent_back, with lena",
    "master may pass: finished to passed, with lena",
    "master may cancel: finished to canceled, with lena",
    "master may reassign: sent_back to sent_back, with jonas",
    "master may cancel: sent_back to canceled, with lena",
    "master may hand_over: passed to collected, with lena",
  ]
}

fn accepted_moves(user_id: Str, from: Stage) -> List<Text> {
  var accepted = List<Text>()
  before = with_order(from)
  for to in Stage.all {
    for maker in ["lena", "jonas", "bo"] {
      move = "{from.name} to {to.name}, with {maker}"
      if (to != from or maker != "lena") and saving(before, user_id, maker, to, []) == "" {
        accepted.push("{user_id} may leave no trace: {move}")
      }

      for step in Step.all {
        if saving(before, user_id, maker, to, [event(user_id, step)]) == "" {
          accepted.push("{user_id} may {step.name}: {move}")
        }
      }
    }
  }

  accepted
}

// ## Requests

fn bos_box(status: Status = :waiting) -> Request {
  Request {
    product_id: "box",
    product: box(),
    wishes: "In oak",
    asked_at: Moment.epoch(),
    is_counter_request: false,
    status,
  }
}

// Both benches are full, and Bo has made request "a".
fn with_request(request: Request = bos_box()) -> State {
  var sample = with_order(:queued)
  sample.orders.insert("2", Private("jonas", Order { ..anns_box(), number: 2 }))
  sample.usual_limit = 1
  sample.requests.insert("a", Private("bo", request))
  sample
}

// Has `user_id` give Bo's request this status.
fn ending(user_id: Str, status: Status, request: Request = bos_box()) -> Text {
  ended = Private("bo", Request { ..request, status })
  broken_rule(with_request(request), user_id, db => db.requests.put("a", ended))
}

test "a request keeps its terms, and is never deleted" {
  rule = "a request keeps its terms, and is never deleted"
  expect broken_rule(with_request(), "master", db => db.requests.remove("a")) == rule
  altered = each(
    Private("cy", bos_box()),
    Private("bo", Request { ..bos_box(), product: Product { ..box(), price: 99 } }),
    Private("bo", Request { ..bos_box(), wishes: "In pink" }),
    Private("bo", Request { ..bos_box(), is_counter_request: true }),
  )
  expect broken_rule(with_request(), each("master", "bo"), db => db.requests.put("a", altered))
    == rule
}

test "a request is its sender's, for a product as it's listed" {
  expect broken_rule(with_request(), "cy", db => db.requests.insert("b", Private("cy", bos_box())))
    == ""
  odd = each(
    Private("bo", bos_box()),
    Private("cy", Request { ..bos_box(), product: Product { ..box(), price: 0 } }),
    Private("cy", Request { ..bos_box(), product_id: "throne" }),
    Private("cy", Request { ..bos_box(), is_counter_request: true }),
    Private("cy", Request { ..bos_box(), asked_at: Moment.epoch() + 1h }),
  )
  expect broken_rule(with_request(), "cy", db => db.requests.insert("b", odd))
    == "a request is its sender's, for a product as it's listed"
}

test "an ended request never comes back" {
  expect ending(each("bo", "master"), :waiting, bos_box(:withdrawn))
    == "an ended request never comes back"
}

test "only whoever asked withdraws a request" {
  rule = "only whoever asked withdraws a request"
  expect ending("bo", :withdrawn) == "" and ending(each("cy", "lena", "master"), :withdrawn) == rule
  expect ending("bo", :withdrawn, Request { ..bos_box(), is_counter_request: true }) == rule
}

// The order that Bo's request "a" should become.
fn bos_order() -> Order {
  Order { ..anns_box(), number: 3, customer_id: "bo", wishes: "In oak", request_id: "a" }
}

// Makes room on Jonas's bench, and gives him or `maker` this order for a request.
fn serve_as(edit db: State, order: Order, maker: Str = "jonas", id: Str = "a") {
  db.apprentices.put("jonas", Apprentice {
    enrolled_at: Moment.epoch(),
    presence: :present,
    own_limit: 2,
  })

  db.orders.insert("3", Private(maker, order))
  db.requests.put(id, Private("bo", bos_box(:served("3"))))
}

test "a request becomes at most one order, on its terms and for whoever asked" {
  rule = "a request becomes at most one order, on its terms and for whoever asked"
  expect broken_rule(with_request(), "master", db => serve_as(edit db, bos_order())) == ""
  odd = each(
    Order { ..bos_order(), price: 13 },
    Order { ..bos_order(), name: "Crate" },
    Order { ..bos_order(), description: "Plywood" },
    Order { ..bos_order(), skills: ["glue"] },
    Order { ..bos_order(), wishes: "" },
    Order { ..bos_order(), customer_id: "master" },
    Order { ..bos_order(), is_counter_order: true },
    Order { ..bos_order(), request_id: "b" },
  )
  expect broken_rule(with_request(), "master", db => serve_as(edit db, odd)) == rule

  ended = with_request(bos_box(each(:served("2"), :withdrawn)))
  expect broken_rule(ended, "master", db => db.orders.insert("3", Private("jonas", bos_order())))
    == rule
}

test "only the master declines a request, and for a reason" {
  rule = "only the master declines a request, and for a reason"
  status: Status = each(:declined("No oak."), :account_disabled)
  expect ending("master", status) == "" and ending(each("bo", "cy", "lena"), status) == rule
  expect ending("master", each(:declined(" "), :unlisted)) == rule
  expect ending("master", :account_disabled, Request { ..bos_box(), is_counter_request: true })
    == rule
}

test "a request that's served has its order" {
  expect ending("master", :served(each("2", "3"))) == "a request that's served has its order"
}

test "requests are served in turn, as soon as someone can take them" {
  rule = "requests are served in turn, as soon as someone can take them"
  expect broken_rule(with_request(), "master", db => serve_as(edit db, bos_order(), "lena")) == rule
  expect broken_rule(with_request(), "master", db => serve_as(edit db, Order {
    ..bos_order(),
    number: 4,
  })) == rule

  // `run_rules` would serve this one before the rule saw it.
  var roomy = with_request()
  roomy.usual_limit = 2
  expect not rules.serves_in_turn(roomy, roomy)

  var two = with_request()
  two.requests.insert("b", Private("bo", bos_box()))
  expect broken_rule(two, "master", db => serve_as(edit db, bos_order())) == ""
  later = Order { ..bos_order(), request_id: "b" }
  expect broken_rule(two, "master", db => serve_as(edit db, later, id: "b")) == rule
}
