// The master's view of all the work.
import server/backend { Staff }
import ./access
import ./account
import ./dispatch
import ./pieces { Ticket }
import ./state { State }

// Both are none if nobody else is taking orders.
pub data Successor { id: Text?, name: Text? }

// The pieces that are still in the building, with the oldest first.
export query board(staff: Staff, db: State) -> List<Ticket> {
  all_tickets(staff, db).filter(ticket => ticket.stage is not (:collected | :canceled))
}

export query order_book(staff: Staff, db: State) -> List<Ticket> { all_tickets(staff, db) }

// Who'd get this piece if it were reassigned now.
export query successor(staff: Staff, db: State, id: Text) -> Successor {
  next = dispatch.successor(staff, db, access.piece(db, access.master(staff), id))
  Successor { id: next, name: next.map(it => account.name_of(db, it)) }
}

fn all_tickets(staff: Staff, db: State) -> List<Ticket> {
  master = access.master(staff)
  db.orders.all().keys().map(id => pieces.ticket(db, master, id, access.piece(db, master, id)))
}
