// What customers see and do. Nothing here says which skills are unmet, or whose they are.
import calls { Seen }
import server/backend { Tx, User }
import ./access { Receipt, RequestSlip }
import ./brief
import ./dispatch { Stock }
import ./model/catalog { Drawing, Euros, Product }
import ./model/order { Order, Remark }
import ./model/request { Request }
import ./state { State }

const max_waiting_orders = 5

// Orders are never deleted, so without this one could fill the books by ordering and canceling.
const max_orders_in_a_day = 15

pub data Offer { key id: Text, name: Text, description: Text, drawing: Drawing, price: Euros }

fn Offer.new(id: Str, product: Product) -> Offer {
  Product { name, description, drawing, price, .. } = product
  Offer { id, name, description, drawing, price }
}

pub data Front { on_offer: List<Offer>, taking_requests: List<Offer> }

// Both come in one reply, so that a product which moves from one list to the other never vanishes.
export query front(_user: User?, db: State) -> Front by anyone {
  // Both lists say something of the records. `on_offer` says just whether someone can take each
  // product, and `taking_requests` which of the others someone still needs.
  spec needed = db.products.entries()
    .filter(((_, product)) => { product.is_listed and brief.can_be_taken(db, product.skills) })

  claim succeeds and result.on_offer == needed.map(((id, product)) => Offer(id, product))

  // Gathering the records reads every order, and anyone can ask for this.
  claim dispatch.team.calls.size <= 1

  stock = dispatch.stock(db)
  proof stock_agrees(db, stock, db.products.entries())
  Front {
    on_offer: stock.filter(it => it.availability is :on_offer).map(it => Offer(it.id, it.product)),
    taking_requests: stock
      .filter(it => it.availability is :takes_requests)
      .map(it => Offer(it.id, it.product)),
  }
}

// Picking from the stock comes to the same as picking from the rows that it was made of.
proof fn stock_agrees(db: State, stock: [Stock], rows: [(Text, Product)]) {
  spec needed =
    rows.filter(((_, product)) => { product.is_listed and brief.can_be_taken(db, product.skills) })

  require stock.size == rows.size and every i, it in stock {
    identical((it.id, it.product), rows[i])
      and (it.availability is :on_offer)
        == (it.product.is_listed and brief.can_be_taken(db, it.product.skills))
  }

  claim stock.filter(it => it.availability is :on_offer).map(it => Offer(it.id, it.product))
    == needed.map(((id, product)) => Offer(id, product))

  if stock.size > 0 {
    stock_agrees(db, stock[..stock.size - 1], rows[..rows.size - 1])
  }
}

// `seen` is the offer as it was shown, so nobody is bound to a price that they haven't read.
export mutation place(
  user: User,
  edit db: State,
  edit tx: Tx,
  seen: Seen<Offer>,
  wishes: Remark,
) -> Text {
  product_id = seen.value.id
  product = product_on_offer(db, product_id)
  seen.check_unchanged(Offer(product_id, product))
  check_customer_limits(db, user, tx.now)

  id = tx.new_id()
  if db.orders.has(id) { panic("a new id isn't in use") }
  order = Order(
    number: db.orders.size() + 1,
    customer_id: tx.user_id,
    product_id,
    product,
    wishes,
    placed_at: tx.now,
    is_counter_order: access.may_order_for_others(access.author(tx)),
  )
  dispatch.assign(edit db, id, order)
  id
}

fn product_on_offer(db: State, id: Str) -> Product {
  if db.products.get(id) is some(product) and dispatch.is_offered(db, product) { return product }
  fail calls.invalid("Sorry, that's no longer on offer. Nothing has been ordered.")
}

// Joins the waiting list, on the terms that were shown.
export mutation ask(
  user: User,
  edit db: State,
  edit tx: Tx,
  seen: Seen<Offer>,
  wishes: Remark,
) -> Text {
  claim if succeeds { brief.request(db, result)?.product.price == seen.value.price }

  product_id = seen.value.id
  product = product_taking_requests(db, product_id)
  seen.check_unchanged(Offer(product_id, product))
  check_customer_limits(db, user, tx.now)

  id = tx.new_id()
  is_counter_request = access.may_order_for_others(access.author(tx))
  request = Request { product_id, product, wishes, asked_at: tx.now, is_counter_request }
  if db.requests.has(id) { panic("a new id isn't in use") }
  db.save_request(id, tx.user_id, request)
  id
}

fn product_taking_requests(db: State, id: Str) -> Product {
  claim if succeeds {
    identical(db.products.row(id), some(result)) and result.is_listed
  }

  match dispatch.stock(db).first_where(it => it.id == id) {
    some(found) if found.availability is :takes_requests => found.product
    some(found) if found.availability is :on_offer =>
      fail calls.invalid("That's on offer now, so you can order it without waiting.")
    else => fail calls.invalid(
      "Sorry, that's no longer taking requests. You haven't been put on the list."
    )
  }
}

fn check_customer_limits(db: State, user: User, now: Moment) {
  if access.may_order_for_others(access.caller(user)) { return }
  (orders, requests) = (receipts(db, user), slips(db, user))

  // An order that came from a request has already counted, from when they asked.
  served = requests.filter_map(slip => if slip.status is :served(id) { copy id } else { none })
  today = orders.count(receipt => now - receipt.placed_at < 24h and not served.has(receipt.id))
    + requests.count(slip => now - slip.asked_at < 24h)
  if today >= max_orders_in_a_day {
    fail calls.invalid("You've placed a lot of orders today. Please try again tomorrow.")
  }

  waiting = orders.count(receipt => receipt.progress is :ordered | :being_made)
    + requests.count(slip => slip.status is :waiting)
  if waiting >= max_waiting_orders {
    fail calls.invalid(
      "You have {waiting} orders in the workshop or on the waiting list. You can order again once one is ready."
    )
  }
}

export mutation cancel(_user: User, edit db: State, edit tx: Tx, id: Text) {
  access.cancel_own_order(edit db, tx, id)
}

export mutation withdraw(_user: User, edit db: State, edit tx: Tx, id: Text) {
  access.withdraw_own_request(edit db, tx, id)
}

// Gives the newest first.
export query my_orders(user: User, db: State) -> List<Receipt> {
  // Nothing is added to a receipt on its way out, so what privacy.stet proves is true of the reply.
  claim succeeds
    and (every shown in result {
      db.orders.row(shown.id) is some(stored)
        and access.receipt(db, access.caller(user), shown.id, stored) == shown
    })

  receipts(db, user).reversed()
}

fn receipts(db: State, user: User) -> List<Receipt> {
  rows = db.orders.all_with_key(it => it.customer, user.id).to_list()
  rows.filter_map(((id, stored)) => access.receipt(db, access.caller(user), id, stored))
}

// Gives the newest first, and leaves out those that have become orders.
export query my_requests(user: User, db: State) -> List<RequestSlip> {
  claim succeeds
    and (every shown in result {
      db.requests.row(shown.id) is some(stored)
        and access.request_slip(db, access.caller(user), shown.id, stored) == shown
    })

  slips(db, user).filter(slip => slip.status is not :served(_)).reversed()
}

fn slips(db: State, user: User) -> List<RequestSlip> {
  rows = db.requests.all_with_key(it => it.customer, user.id).to_list()
  rows.filter_map(((id, stored)) => access.request_slip(db, access.caller(user), id, stored))
}
