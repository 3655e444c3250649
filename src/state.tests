// These tests break each rule on purpose. The mutations never do, so nothing else would notice if
// one were weakened.

fn sample_state() -> State {
  var sample = State {}
  sample.skills.insert("saw", Skill { name: "Sawing", target: 2 })
  sample.skills.insert("glue", Skill { name: "Gluing", target: 1 })
  sample.products.insert("box", box())
  sample
}

fn box() -> Product {
  Product {
    name: "Box",
    description: "",
    drawing: :box,
    price: 12,
    skills: ["saw"],
    is_listed: true,
  }
}

table role_of(user_id: Str) -> Role {
  "master"          => :master
  "lena" or "jonas" => :apprentice
  else              => :customer
}

// Returns the rule that stops `user_id` from making this edit to `before`, or "" if none does.
fn broken_rule(before: State, user_id: Str, make_edit: fn(edit State)) -> Text {
  var after = copy before
  var tx = saved_state.fake_tx(user_id, Moment.epoch(), role_of(user_id).rank())
  make_edit(edit after)
  saved_state.run_rules(before, after, edit tx)
  if tx.broken_rule is some(rule) { "{rule.text()}" } else { "" }
}

test "only the master can set someone else's name" {
  expect broken_rule(State {}, each("ann", "master"), db => db.names.put("ann", "Ann")) == ""
  expect broken_rule(State {}, "lena", db => db.names.put("ann", "Ann"))
    == "only the master can set someone else's name"
}

test "only the master changes the catalog" {
  rule = "only the master changes the catalog"
  expect broken_rule(sample_state(), "master", db => db.skills.remove("glue")) == ""
  expect broken_rule(sample_state(), each("ann", "lena"), db => db.skills.remove("glue")) == rule
  expect broken_rule(sample_state(), "lena", db => db.products.put("box2", box())) == rule
}

test "a product's skills exist" {
  rule = "a product's skills exist"
  expect broken_rule(sample_state(), "master", db => db.skills.remove("saw")) == rule
  odd = Product { ..box(), skills: ["saw", "juggle"] }
  expect broken_rule(sample_state(), "master", db => db.products.put("box", odd)) == rule
}

test "only the master enrolls apprentices and sets their numbers" {
  user_id = each("master", "lena")
  rule = if user_id == "master" {
    ""
  } else {
    "only the master enrolls apprentices and sets their numbers"
  }

  away = Apprentice { enrolled_at: Moment.epoch(), presence: :away }
  expect broken_rule(sample_state(), user_id, db => db.apprentices.put("lena", away)) == rule
  targets = Private("lena", OwnTargets {})
  expect broken_rule(sample_state(), user_id, db => db.own_targets.put("lena", targets)) == rule
}
