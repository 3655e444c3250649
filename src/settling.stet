// All that serving the waiting list does to the rows. The proofs of `State.rules` can't see into
// its loop, so they go by this. Only claims use it.
import server/saved_state { Tx }
import ./brief
import ./model/request { Request }
import ./state { State }

pub spec fn is_same_change(was: Tx, tx: Tx) -> Bool {
  tx.user_id == was.user_id
    and tx.role == was.role
    and tx.now == was.now
    and tx.skips_proof == was.skips_proof
}

pub spec fn only_settles_requests(was: State, db: State, now: Moment) -> Bool {
  identical(db, State { ..was, orders: db.orders, requests: db.requests })
    and db.orders.has_same_origin(was.orders)
    and db.requests.has_same_origin(was.requests)
    and (every id: Text {
      identical(db.orders.row(id), was.orders.row(id))
        or (was.orders.row(id) is none and is_new_order(db, id, now))
    })
    and (every id: Text {
      identical(db.requests.row(id), was.requests.row(id)) or is_settled(was, db, id)
    })
}

spec fn is_new_order(db: State, id: Text, now: Moment) -> Bool {
  made = brief.order(db, id) else return false
  request_id = made.request_id else return false
  request = brief.request(db, request_id) else return false
  request.status == :served(id)
    and db.requests.row(request_id)?.owner == made.customer_id
    and db.products.row(request.product_id)?.is_listed == true
    and made.product_id == request.product_id
    and made.name == request.product.name
    and made.description == request.product.description
    and made.drawing == request.product.drawing
    and made.price == request.product.price
    and made.skills == request.product.skills
    and made.wishes == request.wishes
    and made.is_counter_order == request.is_counter_request
    and made.placed_at == now
    and made.stage is :queued
    and made.history.is_empty()
}

spec fn is_settled(was: State, db: State, id: Text) -> Bool {
  asked = brief.request(was, id) else return false
  request = brief.request(db, id) else return false
  asked.status is :waiting
    and db.requests.row(id)?.owner == was.requests.row(id)?.owner
    and identical(request, Request { ..asked, status: request.status })
    and match request.status {
      :served(order_id) => brief.order(db, order_id)?.request_id == id
      :unlisted => db.products.row(request.product_id)?.is_listed != true
      else => false
    }
}

pub proof fn adds_up(first: State, second: State, third: State, now: Moment) {
  require only_settles_requests(first, second, now) and only_settles_requests(second, third, now)
  claim only_settles_requests(first, third, now)

  prove every id: Text {
    if is_new_order(second, id, now) { is_new_order(third, id, now) }
  }

  prove every id: Text {
    if is_settled(first, second, id) { is_settled(first, third, id) }
  }

  prove every id: Text {
    if is_settled(second, third, id) { is_settled(first, third, id) }
  }
}
