// What disabling an account does to its requests, and to its orders if those are canceled too. Only
// claims use this.
import ./brief
import ./model/order { Event, Order }
import ./model/request { Request }
import ./state { State }

// ## Requests

pub spec fn is_own_and_waiting(db: State, id: Text, customer_id: Text) -> Bool {
  db.requests.row(id)?.owner == customer_id
    and brief.request(db, id) is some(request)
    and request.status is :waiting
    and not request.is_counter_request
}

pub spec fn only_ends_own_requests(was: State, db: State) -> Bool {
  identical(db, State { ..was, requests: db.requests })
    and db.requests.has_same_origin(was.requests)
    and every id: Text {
      identical(db.requests.row(id), was.requests.row(id))
        or (brief.request(was, id) is some(asked)
          and asked.status is :waiting
          and not asked.is_counter_request
          and db.requests.row(id)?.owner == was.requests.row(id)?.owner
          and brief.request(db, id) == Request { ..asked, status: :account_disabled })
    }
}

// ## Orders

pub spec fn is_own_order(db: State, id: Text, customer_id: Text) -> Bool {
  brief.order(db, id) is some(order)
    and order.customer_id == customer_id
    and not order.is_counter_order
}

pub spec fn is_due(db: State, id: Text, customer_id: Text) -> Bool {
  is_own_order(db, id, customer_id)
    and brief.order(db, id)?.stage is some(:queued | :started | :finished | :sent_back)
}

pub spec fn is_canceled(was: State, db: State, id: Text, event: Event) -> Bool {
  earlier = brief.order(was, id) else return false
  order = brief.order(db, id) else return false
  db.orders.row(id)?.owner == was.orders.row(id)?.owner
    and identical(order, Order { ..earlier, stage: :canceled, history: order.history })
    and order.history == earlier.history + [event]
}

pub spec fn only_cancels_own_orders(
  was: State,
  db: State,
  customer_id: Text,
  event: Event,
) -> Bool {
  db.orders.has_same_origin(was.orders) and every id: Text {
    identical(db.orders.row(id), was.orders.row(id))
      or (is_due(was, id, customer_id) and is_canceled(was, db, id, event))
  }
}
