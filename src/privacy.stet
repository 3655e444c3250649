// Proves that what a customer is told about an order or a request depends only on what they may
// know of it. Each proof takes two workshops that may differ in everything else, such as who has
// the piece, every skill record and the master's remarks. Nothing calls this code.
import server/backend { Tx, User }
import server/members { Member }
import server/private_rows { Private }
import ./access { Caller }
import ./model/catalog { Drawing, Euros }
import ./model/order { Piece, Stage }
import ./model/request { Request }
import ./notices { News }
import ./roles { Role }
import ./shop
import ./state { State }

// All that its customer may know of an order. This doesn't use the helpers that make a receipt, or
// a slip in one would change the rule along with the code.
data Known {
  customer_id: Text,
  is_counter_order: Bool,
  name: Text,
  drawing: Drawing,
  price: Euros,
  wishes: Text,
  placed_at: Moment,
  stage: Stage,
  maker: Text?,
  why_canceled: Text?,
  collection: Text,
}

fn known(db: State, piece: Piece) -> Known {
  order = piece.order
  canceling = order.history.last_where(event => event.step == :cancel)
  Known {
    customer_id: order.customer_id,
    is_counter_order: order.is_counter_order,
    name: order.name,
    drawing: order.drawing,
    price: order.price,
    wishes: order.wishes,
    placed_at: order.placed_at,
    stage: if order.stage is :finished | :sent_back { :started } else { order.stage },
    maker: if order.stage is :passed | :collected {
      db.names.get(piece.apprentice_id)
    } else {
      none
    },
    why_canceled: if order.stage is :canceled { canceling?.remark } else { none },
    collection: db.collection,
  }
}

pub fn receipt_tells_no_more(
  asking: Caller,
  id: Str,
  db: State,
  piece: Piece,
  other_db: State,
  other: Piece,
) -> Bool fails nothing {
  claim result

  if known(db, piece) != known(other_db, other) { return true }
  access.receipt(db, asking, id, Private(piece.apprentice_id, piece.order))
    == access.receipt(other_db, asking, id, Private(other.apprentice_id, other.order))
}

pub fn mail_tells_no_more(
  customer: Member,
  id: Str,
  news: News,
  db: State,
  piece: Piece,
  other_db: State,
  other: Piece,
) -> Bool fails nothing {
  claim result

  if known(db, piece) != known(other_db, other) { return true }
  notices.order_letter(db, customer, id, Private(piece.apprentice_id, piece.order), news)
    == notices.order_letter(other_db, customer, id, Private(other.apprentice_id, other.order), news)
}

// A refusal could give away as much as a receipt.
pub fn canceling_tells_no_more(
  user: User,
  edit tx: Tx,
  id: Text,
  edit db: State,
  piece: Piece,
  edit other_db: State,
  other: Piece,
) -> ProofOnly<Bool> fails nothing {
  claim result

  if known(db, piece) != known(other_db, other) { return proof_only(true) }
  db.orders.put(id, Private(piece.apprentice_id, piece.order))
  other_db.orders.put(id, Private(other.apprentice_id, other.order))
  refusal = refusal_of(() => shop.cancel(user, edit db, edit tx, id))
  other_refusal = refusal_of(() => shop.cancel(user, edit other_db, edit tx, id))
  proof_only(identical(refusal, other_refusal))
}

// Whatever has become of a counter order, a former master is refused just as for a stranger's.
pub fn counter_order_is_as_a_strangers(
  user: User,
  edit tx: Tx,
  id: Text,
  edit db: State,
  piece: Piece,
  edit other_db: State,
  strangers: Piece,
) -> ProofOnly<Bool> fails nothing {
  claim result

  if tx.role >= Role.master.rank() or not piece.order.is_counter_order { return proof_only(true) }
  if strangers.order.customer_id == tx.user_id { return proof_only(true) }
  db.orders.put(id, Private(piece.apprentice_id, piece.order))
  other_db.orders.put(id, Private(strangers.apprentice_id, strangers.order))
  refusal = refusal_of(() => shop.cancel(user, edit db, edit tx, id))
  other_refusal = refusal_of(() => shop.cancel(user, edit other_db, edit tx, id))
  proof_only(refusal is not none and identical(refusal, other_refusal))
}

// Two workshops that share only their requests show a customer the same of each one.
pub fn slip_tells_nothing_of_the_workshop(
  asking: Caller,
  id: Text,
  stored: Private<Request>,
  db: State,
  edit other_db: State,
) -> Bool fails nothing {
  claim result

  other_db.requests = copy db.requests
  access.request_slip(db, asking, id, stored) == access.request_slip(other_db, asking, id, stored)
}

// Withdrawing a stranger's request, or the workshop's, is refused as if there were none.
pub fn others_request_is_as_none(
  user: User,
  edit tx: Tx,
  id: Text,
  edit db: State,
  asker: Text,
  request: Request,
  edit other_db: State,
) -> ProofOnly<Bool> fails nothing {
  claim result

  if asker == tx.user_id and (tx.role >= Role.master.rank() or not request.is_counter_request) {
    return proof_only(true)
  }

  db.requests.put(id, Private(asker, request))
  other_db.requests.remove(id)
  refusal = refusal_of(() => shop.withdraw(user, edit db, edit tx, id))
  other_refusal = refusal_of(() => shop.withdraw(user, edit other_db, edit tx, id))
  proof_only(refusal is not none and identical(refusal, other_refusal))
}

fn refusal_of<E>(call: fn() fails E) -> E? {
  call() catch refusal { return refusal }
  none
}
