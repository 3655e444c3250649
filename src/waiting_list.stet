// How the workshop ends a request's wait: by making it an order, or by declining it.
import server/backend { Staff }
import server/private_rows { Private }
import server/saved_state { Tx }
import ./access
import ./dispatch
import ./model/matching
import ./model/order { Order, Standing }
import ./model/request { Asked, Request }
import ./notices
import ./state { State }

// This runs at the end of every change, so no export has to remember it. It also declines the
// requests for a product that has been unlisted or removed.
//
// Serving only uses up room and practice, so a request that's passed over can't be taken later in
// the same round, and once through the list is enough.
pub fn serve(edit db: State, edit tx: Tx) {
  waiting = db.waiting_ids()
  if waiting.is_empty() { return }

  var benches = dispatch.team(db)
  for id in waiting {
    Asked { customer_id, request } = dispatch.open_request(db, id)
    if db.products.get(request.product_id)?.is_listed != true {
      settle(edit db, edit tx, id, customer_id, Request { ..request, status: :unlisted })
      continue
    }

    skills = request.product.skills
    chosen = matching.taker(benches, skills) else continue
    standings = benches.map(bench => matching.standing(bench, skills))
    make_order(edit db, edit tx, id, customer_id, request, benches[chosen].id, standings)
    benches[chosen] = benches[chosen].with_piece(skills)
  }
}

fn make_order(
  edit db: State,
  edit tx: Tx,
  id: Text,
  customer_id: Text,
  request: Request,
  apprentice_id: Text,
  standings: List<Standing>,
) {
  order_id = tx.new_id()
  product = request.product
  db.orders.insert(order_id, Private(apprentice_id, Order {
    number: db.orders.size() + 1,
    customer_id,
    product_id: request.product_id,
    name: product.name,
    description: product.description,
    drawing: product.drawing,
    price: product.price,
    skills: product.skills,
    wishes: request.wishes,
    placed_at: tx.now,
    standings,
    is_counter_order: request.is_counter_request,
    request_id: id,
  }))

  settle(edit db, edit tx, id, customer_id, Request { ..request, status: :served(order_id) })
}

// The workshop's requests stay, whoever made them.
pub fn end_for_disabled_account(staff: Staff, edit db: State, customer_id: Text) {
  for id in db.requests.all_with_key(it => it.customer, customer_id).keys() {
    request = access.request(staff, db, id).request
    if request.status is :waiting and not request.is_counter_request {
      db.requests.put(id, Private(customer_id, Request { ..request, status: :account_disabled }))
    }
  }
}

// Saves a request that has stopped waiting, along with any mail about that.
pub fn settle(edit db: State, edit tx: Tx, id: Text, customer_id: Text, request: Request) {
  db.requests.put(id, Private(customer_id, request))
  notices.add_for_request(edit tx, customer_id, request)
}
