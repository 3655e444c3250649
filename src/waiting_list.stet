// How the workshop ends a request's wait: by making it an order, or by declining it.
import server/backend { Staff }
import server/private_rows { Private }
import server/saved_state { Tx }
import ./access
import ./brief
import ./disabling
import ./dispatch
import ./model/catalog { SkillIds }
import ./model/matching
import ./model/order { Order, Standing }
import ./model/practice { Bench }
import ./model/request { Asked, Request }
import ./notices
import ./settling { is_same_change, only_settles_requests }
import ./state { State }

// This runs at the end of every change, so no export has to remember it. It also declines the
// requests for a product that has been unlisted or removed.
//
// Serving only uses up room and practice, so a request that's passed over can't be taken later in
// the same round, and once through the list is enough.
pub fn serve(edit db: State, edit tx: Tx) {
  claim brief.leaves_nobody_waiting(db)
  claim brief.overloads_nobody(old db, db)
  claim only_settles_requests(old db, db, tx.now) and is_same_change(old tx, tx)

  waiting = db.waiting_ids()
  if waiting.is_empty() { return }

  var benches = dispatch.team(db)
  for done, id in waiting {
    invariant only_settles_requests(old db, db, tx.now) and is_same_change(old tx, tx)
    invariant brief.is_true_team(db, benches) and brief.overloads_nobody(old db, db)
    invariant every i in done..waiting.size { brief.is_waiting(db, waiting[i]) }
    invariant every other: Text {
      if brief.can_be_served(db, other) {
        any i in done..waiting.size { waiting[i] == other }
      }
    }

    spec was = db
    prove every other: Text {
      if other < id { not brief.can_be_served(db, other) }
    }

    take_turn(edit db, edit tx, edit benches, id)
    proof settling.adds_up(old db, was, db, tx.now)
  }
}

// Serves this request, declines it or leaves it waiting.
fn take_turn(edit db: State, edit tx: Tx, edit benches: List<Bench>, id: Text) {
  proved require brief.is_true_team(db, benches) and brief.is_waiting(db, id)
  proved require every other: Text {
    if other < id { not brief.can_be_served(db, other) }
  }

  claim only_settles_requests(old db, db, tx.now) and is_same_change(old tx, tx)
  claim db.requests.differs_only_at(old db.requests, id)
  claim brief.is_true_team(db, benches) and brief.overloads_nobody(old db, db)
  claim every other: Text {
    if brief.can_be_served(db, other) { other != id and brief.can_be_served(old db, other) }
  }

  Asked { customer_id, request } = db.open_request(id)
  if db.products.get(request.product_id)?.is_listed != true {
    settle(edit db, edit tx, id, customer_id, Request { ..request, status: :unlisted })
    prove every wanted: SkillIds {
      brief.can_be_taken(db, wanted) == brief.can_be_taken(old db, wanted)
    }

    return
  }

  skills = request.product.skills
  proof brief.team_agrees(db, benches, skills)
  maker = copy benches[matching.taker(benches, skills) else return].id
  standings = benches.map(bench => matching.standing(bench, skills))
  make_order(edit db, edit tx, id, customer_id, request, maker, standings)

  spec earlier = benches
  benches = benches.map(it => if it.id == maker { it.with_piece(skills) } else { copy it })

  prove every i in 0..benches.size {
    brief.is_true_bench(db, benches[i]) and benches[i].id == earlier[i].id
  } by {
    brief.bench_follows(old db, db, maker, skills, earlier[i], benches[i])
  }

  prove every wanted: SkillIds {
    if brief.can_be_taken(db, wanted) { brief.can_be_taken(old db, wanted) }
  } by {
    brief.giving_frees_nothing(old db, db, maker, skills, wanted)
  }
}

// The rule for serving is in the `require` lines, which hold for each order as it's made.
fn make_order(
  edit db: State,
  edit tx: Tx,
  id: Text,
  customer_id: Text,
  request: Request,
  apprentice_id: Text,
  standings: List<Standing>,
) {
  proved require brief.request(db, id) == request and db.requests.row(id)?.owner == customer_id
  proved require db.products.row(request.product_id)?.is_listed == true
  proved require brief.is_next_to_serve(db, id)
  proved require brief.can_take(db, apprentice_id, request.product.skills)
  proved require brief.gains_the_most(db, apprentice_id, request.product.skills, none)
  claim brief.is_given(old db, db, apprentice_id, request.product.skills)
  claim only_settles_requests(old db, db, tx.now) and is_same_change(old tx, tx)
  claim db.requests.differs_only_at(old db.requests, id) and not brief.is_waiting(db, id)
  claim brief.request(db, id)?.status is some(:served(made))
    and brief.order(db, made)?.number == (old db).orders.size() + 1

  order_id = tx.new_id()
  as_asked = Order(
    number: db.orders.size() + 1,
    customer_id,
    product_id: request.product_id,
    product: request.product,
    wishes: request.wishes,
    placed_at: tx.now,
    is_counter_order: request.is_counter_request,
  )
  order = Order { ..as_asked, standings, request_id: id }

  spec new_id = order_id
  spec new_order = order
  db.orders.insert(order_id, Private(apprentice_id, order))
  settle(edit db, edit tx, id, customer_id, Request { ..request, status: :served(order_id) })
  proof brief.new_order_is_given(old db, db, new_id, apprentice_id, new_order)
}

// The workshop's requests stay, whoever made them.
pub fn end_for_disabled_account(staff: Staff, edit db: State, customer_id: Text) {
  claim disabling.only_ends_own_requests(old db, db)
  claim if succeeds {
    every id: Text { not disabling.is_own_and_waiting(db, id, customer_id) }
  }

  ids = db.requests.all_with_key(it => it.customer, customer_id).keys()
  for done, id in ids {
    invariant disabling.only_ends_own_requests(old db, db)
    invariant every i in 0..done { not disabling.is_own_and_waiting(db, ids[i], customer_id) }

    request = access.request(staff, db, id).request
    if request.status is :waiting and not request.is_counter_request {
      db.save_request(id, customer_id, Request { ..request, status: :account_disabled })
    }
  }
}

// Saves a request that has stopped waiting, along with any mail about that.
pub fn settle(edit db: State, edit tx: Tx, id: Text, customer_id: Text, request: Request) {
  claim identical(db, State { ..old db, requests: db.requests }) and is_same_change(old tx, tx)
  claim db.requests.differs_only_at(old db.requests, id)
  claim db.requests.row(id)?.owner == customer_id
    and identical(brief.request(db, id), some(request))

  db.save_request(id, customer_id, request)
  notices.add_for_request(edit tx, customer_id, request)
}
