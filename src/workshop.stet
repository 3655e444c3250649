// The master's view of all the work.
import server/backend { Staff }
import ./access
import ./pieces { Ticket }
import ./state { State }

// The pieces that are still in the building, with the oldest first.
export query board(staff: Staff, db: State) -> List<Ticket> {
  all_tickets(staff, db).filter(ticket => ticket.stage is not (:collected | :canceled))
}

fn all_tickets(staff: Staff, db: State) -> List<Ticket> {
  master = access.master(staff)
  db.orders.all().keys().map(id => pieces.ticket(db, master, id, access.piece(db, master, id)))
}
