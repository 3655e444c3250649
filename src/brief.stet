// The brief's rules for offering and assigning, stated on the saved rows. Only claims use these.
// They share nothing with the code that gathers the records, so one slip can't change both.
import server/private_rows { Private, Reader }
import ./model/catalog { SkillIds }
import ./model/matching
import ./model/order { Order }
import ./model/practice { Bench, Trainee }
import ./model/request { Request }
import ./state { State }

pub spec fn takes_orders(db: State, id: Text) -> Bool {
  db.apprentices.row(id) is some(row) and row.presence is :present and not row.is_invited
}

spec fn practices(order: Order, skill_id: Text) -> Bool {
  order.skills.has(skill_id) and order.stage is not :canceled
}

spec fn is_unpassed(order: Order) -> Bool { order.stage is not (:passed | :collected | :canceled) }

// A row only opens for the apprentice who has it, so this counts just their pieces.
spec fn count_pieces(db: State, id: Text, counts: fn(Order) -> Bool) -> Int {
  db.orders.entries().count(((_, stored)) => {
    stored.read(private_rows.read_as(id)) is some(order) and counts(order)
  })
}

spec fn practice(db: State, id: Text, skill_id: Text) -> Int {
  count_pieces(db, id, order => practices(order, skill_id))
}

pub spec fn queue(db: State, id: Text) -> Int { count_pieces(db, id, order => is_unpassed(order)) }

pub spec fn limit(db: State, id: Text) -> Int? {
  if db.apprentices.row(id)?.own_limit is some(own) { return own }
  try db.usual_limit
}

pub spec fn has_room(db: State, id: Text) -> Bool {
  if limit(db, id) is some(most) { queue(db, id) < most } else { true }
}

// Their own number comes before the usual one. A skill that has been removed has neither.
pub spec fn target(db: State, id: Text, skill_id: Text) -> Int? {
  usual = (try db.skills.row(skill_id)).target
  own = db.own_targets.row(id) else return usual
  own.read(private_rows.read_as(id))?.by_skill.get(skill_id) else usual
}

spec fn shortfall(db: State, id: Text, skill_id: Text) -> Int {
  max(0, (target(db, id, skill_id) else 0) - practice(db, id, skill_id))
}

spec fn lacks(db: State, id: Text, skill_id: Text) -> Bool {
  target(db, id, skill_id) is some(times) and practice(db, id, skill_id) < times
}

pub spec fn unmet(db: State, id: Text, skills: [Text]) -> Int {
  skills.count(skill_id => lacks(db, id, skill_id))
}

pub spec fn would_help_someone(db: State, skills: [Text]) -> Bool {
  any id: Text { takes_orders(db, id) and unmet(db, id, skills) > 0 }
}

pub spec fn can_take(db: State, id: Text, skills: [Text]) -> Bool {
  takes_orders(db, id) and has_room(db, id) and unmet(db, id, skills) > 0
}

pub spec fn can_be_taken(db: State, skills: [Text]) -> Bool {
  any id: Text { can_take(db, id, skills) }
}

// Someone with room comes before anyone without. `without` is whoever has the piece now, if it's
// being reassigned.
pub spec fn gains_the_most(db: State, id: Text, skills: [Text], without: Text?) -> Bool {
  takes_orders(db, id) and without != id and every rival: Text {
    if takes_orders(db, rival) and without != rival {
      if has_room(db, rival) == has_room(db, id) {
        gains_no_more(db, rival, id, skills)
      } else {
        has_room(db, id)
      }
    }
  }
}

spec fn gains_no_more(db: State, rival: Text, id: Text, skills: [Text]) -> Bool {
  unmet(db, rival, skills) < unmet(db, id, skills)
    or (unmet(db, rival, skills) == unmet(db, id, skills) and queue(db, rival) >= queue(db, id))
}

pub spec fn order(db: State, id: Text) -> Order? {
  stored = try db.orders.row(id)
  try stored.read(private_rows.read_as(stored.owner))
}

pub spec fn request(db: State, id: Text) -> Request? {
  stored = try db.requests.row(id)
  try stored.read(private_rows.read_as(stored.owner))
}

pub spec fn is_waiting(db: State, id: Text) -> Bool {
  request(db, id) is some(found) and found.status is :waiting
}

pub spec fn can_be_served(db: State, id: Text) -> Bool {
  request(db, id) is some(found)
    and found.status is :waiting
    and can_be_taken(db, found.product.skills)
}

pub spec fn leaves_nobody_waiting(db: State) -> Bool {
  every id: Text { not can_be_served(db, id) }
}

// Nobody ends up with more pieces than they had and more than their limit too.
pub spec fn overloads_nobody(was: State, db: State) -> Bool {
  every id: Text {
    queue(db, id) <= queue(was, id) or queue(db, id) <= (limit(db, id) else queue(db, id))
  }
}

// An older request has an earlier id.
pub spec fn is_next_to_serve(db: State, id: Text) -> Bool {
  can_be_served(db, id) and every other: Text {
    if other < id { not can_be_served(db, other) }
  }
}

// A record that has been gathered says what the rows do.
pub spec fn is_true_record(db: State, trainee: Trainee) -> Bool {
  trainee.unpassed_pieces() == queue(db, trainee.id)
    and trainee.limit == limit(db, trainee.id)
    and every skill_id: Text {
      trainee.shortfall(skill_id) == shortfall(db, trainee.id, skill_id)
    }
}

pub spec fn is_true_bench(db: State, bench: Bench) -> Bool {
  bench.queue == queue(db, bench.id)
    and bench.limit == limit(db, bench.id)
    and every skill_id: Text { bench.needed(skill_id) == shortfall(db, bench.id, skill_id) }
}

pub spec fn is_true_team(db: State, team: [Bench]) -> Bool {
  (every bench in team { takes_orders(db, bench.id) and is_true_bench(db, bench) })
    and every id: Text {
      if takes_orders(db, id) {
        any bench in team { bench.id == id }
      }
    }
}

// ## Lemmas

pub proof fn bench_agrees(db: State, bench: Bench, skills: SkillIds) {
  require is_true_bench(db, bench)
  claim bench.gain(skills) == unmet(db, bench.id, skills)
  claim bench.has_room() == has_room(db, bench.id)

  prove every skill_id: Text {
    (bench.needed(skill_id) > 0) == lacks(db, bench.id, skill_id)
  }
}

pub proof fn team_agrees(db: State, team: [Bench], skills: SkillIds) {
  require is_true_team(db, team)
  claim every bench in team {
    bench.gain(skills) == unmet(db, bench.id, skills)
      and bench.has_room() == has_room(db, bench.id)
      and bench.can_take(skills) == can_take(db, bench.id, skills)
  }

  claim matching.can_be_taken(team, skills) == can_be_taken(db, skills)
  claim matching.is_needed(team, skills) == would_help_someone(db, skills)

  prove every bench in team {
    bench.gain(skills) == unmet(db, bench.id, skills) and bench.has_room() == has_room(db, bench.id)
  } by {
    bench_agrees(db, bench, skills)
  }

  prove every bench in team { bench.can_take(skills) == can_take(db, bench.id, skills) }
}

// `db` is `was` with one more piece in this apprentice's queue.
pub spec fn is_given(was: State, db: State, id: Text, skills: SkillIds) -> Bool {
  identical(db, State { ..was, orders: db.orders, requests: db.requests })
    and (every who: Text {
      queue(db, who) == queue(was, who) + if who == id { 1 } else { 0 }
    })
    and every who: Text {
      every skill_id: Text {
        practice(db, who, skill_id)
          == practice(was, who, skill_id) + if who == id and skills.has(skill_id) { 1 } else { 0 }
      }
    }
}

pub proof fn giving_frees_nothing(
  was: State,
  db: State,
  id: Text,
  given: SkillIds,
  skills: SkillIds,
) {
  require is_given(was, db, id, given)
  claim if can_be_taken(db, skills) { can_be_taken(was, skills) }

  prove every who: Text {
    if can_take(db, who, skills) { can_take(was, who, skills) }
  } by {
    prove every skill_id: Text {
      if lacks(db, who, skill_id) { lacks(was, who, skill_id) }
    }
  }
}

pub proof fn bench_follows(
  was: State,
  db: State,
  id: Text,
  skills: SkillIds,
  bench: Bench,
  next: Bench,
) {
  require is_given(was, db, id, skills) and is_true_bench(was, bench)
  require if bench.id == id { next.is_after_piece(bench, skills) } else { identical(next, bench) }
  claim is_true_bench(db, next) and next.id == bench.id
}

// Adding a row adds 1 to a count that it belongs in.
pub proof fn new_order_is_given(was: State, db: State, order_id: Text, id: Text, order: Order) {
  require identical(db, State { ..was, orders: db.orders, requests: db.requests })
  require db.orders.differs_only_at(was.orders, order_id) and was.orders.row(order_id) is none
  require identical(db.orders.row(order_id), some(Private(id, order))) and order.stage is :queued
  claim is_given(was, db, id, order.skills)

  prove every who: Text {
    queue(db, who) == queue(was, who) + if who == id { 1 } else { 0 }
  } by {
    count_grows(was, db, order_id, who, it => is_unpassed(it))
  }

  prove every who: Text {
    every skill_id: Text {
      practice(db, who, skill_id)
        == practice(was, who, skill_id)
          + if who == id and order.skills.has(skill_id) { 1 } else { 0 }
    }
  } by {
    count_grows(was, db, order_id, who, it => practices(it, skill_id))
  }
}

proof fn count_grows(was: State, db: State, order_id: Text, id: Text, counts: fn(Order) -> Bool) {
  require db.orders.differs_only_at(was.orders, order_id) and was.orders.row(order_id) is none
  claim count_pieces(db, id, counts)
    == count_pieces(was, id, counts)
      + if db.orders.row(order_id) is some(stored)
          and stored.read(private_rows.read_as(id)) is some(order)
          and counts(order) {
            1
          } else {
            0
          }
}

type Row = (Text, Private<Order>)

pub spec fn rows_of(db: State, id: Text) -> [Row] {
  db.orders.entries().filter(((_, stored)) => stored.owner == id)
}

// Counting among the rows that the index finds comes to the same as counting in the whole table.
pub proof fn records_add_up(db: State, reader: Reader, rows: [Row], orders: [Order]) {
  require is_permutation(rows, rows_of(db, reader.owner))
  require identical(orders, rows.filter_map(((_, stored)) => stored.read(reader)))
  claim orders.count(order => is_unpassed(order)) == queue(db, reader.owner)
  claim every skill_id: Text {
    orders.count(order => practices(order, skill_id)) == practice(db, reader.owner, skill_id)
  }

  counts_agree(db, reader, rows, order => is_unpassed(order))
  prove every skill_id: Text {
    orders.count(order => practices(order, skill_id)) == practice(db, reader.owner, skill_id)
  } by {
    counts_agree(db, reader, rows, order => practices(order, skill_id))
  }
}

proof fn counts_agree(db: State, reader: Reader, rows: [Row], counts: fn(Order) -> Bool) {
  spec counted = rows.filter_map(((_, stored)) => stored.read(reader)).count(counts)

  require is_permutation(rows, rows_of(db, reader.owner))

  claim counted == count_pieces(db, reader.owner, counts)

  prove counted == count_in(rows, reader, counts)
  prove counted == count_in(rows_of(db, reader.owner), reader, counts)
  prove counted == count_in(db.orders.entries(), reader, counts)
}

spec fn count_in(rows: [Row], reader: Reader, counts: fn(Order) -> Bool) -> Int {
  rows.count(((_, stored)) => stored.read(reader) is some(order) and counts(order))
}
