// What disabling an account and canceling its orders does to the rows. Only claims use this.
import ./model/order { Event, Order }
import ./settling { order_in }
import ./state { State }

pub spec fn is_own_order(db: State, id: Text, customer_id: Text) -> Bool {
  order_in(db, id) is some(order)
    and order.customer_id == customer_id
    and not order.is_counter_order
}

pub spec fn is_due(db: State, id: Text, customer_id: Text) -> Bool {
  is_own_order(db, id, customer_id)
    and order_in(db, id)?.stage is some(:queued | :started | :finished | :sent_back)
}

pub spec fn is_canceled(was: State, db: State, id: Text, event: Event) -> Bool {
  earlier = order_in(was, id) else return false
  order = order_in(db, id) else return false
  db.orders.row(id)?.owner == was.orders.row(id)?.owner
    and identical(order, Order { ..earlier, stage: :canceled, history: order.history })
    and order.history == earlier.history + [event]
}

pub spec fn only_cancels_own_orders(
  was: State,
  db: State,
  customer_id: Text,
  event: Event,
) -> Bool {
  db.orders.has_same_origin(was.orders) and every id: Text {
    identical(db.orders.row(id), was.orders.row(id))
      or (is_due(was, id, customer_id) and is_canceled(was, db, id, event))
  }
}
