// The master's view of all the work.
import calls
import server/backend { Staff, Tx }
import ./access
import ./account
import ./dispatch
import ./model/order { Remark }
import ./model/request { Asked, Request }
import ./pieces { Ticket }
import ./reasons
import ./state { State }
import ./waiting_list

// Both are none if nobody else is taking orders.
pub data Successor { id: Text?, name: Text? }

// The pieces that are still in the building, with the oldest first.
export query board(staff: Staff, db: State) -> List<Ticket> {
  all_tickets(staff, db).filter(ticket => ticket.stage is not (:collected | :canceled))
}

export query order_book(staff: Staff, db: State) -> List<Ticket> { all_tickets(staff, db) }

// Who'd get this piece if it were reassigned now.
export query successor(staff: Staff, db: State, id: Text) -> Successor {
  next = dispatch.successor(staff, db, access.piece(db, access.master(staff), id))
  Successor { id: next, name: next.map(it => account.name_of(db, it)) }
}

fn all_tickets(staff: Staff, db: State) -> List<Ticket> {
  master = access.master(staff)
  db.orders.all().keys().map(id => pieces.ticket(db, master, id, access.piece(db, master, id)))
}

// `is_needed` is false if nobody who is taking orders has an unmet skill in it.
pub data WaitingRequest {
  key id: Text,
  name: Text,
  customer: Text,
  wishes: Text,
  asked_at: Moment,
  is_needed: Bool,
}

// Gives the oldest first.
export query waiting(staff: Staff, db: State) -> List<WaitingRequest> {
  unneeded = dispatch.unneeded_requests(staff, db)
  db.waiting_ids().map(id => {
    Asked { customer_id, request } = access.request(staff, db, id)
    WaitingRequest {
      id,
      name: request.product.name,
      customer: account.name_of(db, customer_id),
      wishes: request.wishes,
      asked_at: request.asked_at,
      is_needed: not unneeded.has(id),
    }
  })
}

// Nothing about a request changes while it waits, so its id says all that the master saw.
export mutation decline(staff: Staff, edit db: State, edit tx: Tx, id: Text, reason: Remark) {
  Asked { customer_id, request } = access.request(staff, db, id)
  if request.status is not :waiting { fail calls.invalid("That request is no longer waiting.") }
  reasons.check_given(reason, field: "reason")
  waiting_list.settle(edit db, edit tx, id, customer_id, Request {
    ..request,
    status: :declined(reason),
  })
}
