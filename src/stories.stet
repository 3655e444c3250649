// All that has happened to one piece, and why it went to whom it did.
import server/backend { User }
import ./access
import ./account
import ./model/order { Piece, Step }
import ./pieces { Ticket }
import ./roles { Role }
import ./state { database, State }

pub data Entry { at: Moment, by: Text, step: Step, remark: Text }

pub data Contender {
  key id: Text,
  name: Text,
  gain: Int,
  queue: Int,
  has_room: Bool,
  is_chosen: Bool,
}

// Only the master gets `contenders` and `customer_email`.
pub data Story {
  ticket: Ticket,
  history: List<Entry>,
  contenders: List<Contender> = [],
  customer_email: Text? = none,
}

export query one(user: User, id: Text) -> Story {
  claim if succeeds and user.role < Role.master.rank() {
    user.role >= Role.apprentice.rank()
      and result.contenders.is_empty()
      and result.customer_email is none
  }

  asking = access.caller(user)
  db = database.state()
  piece = access.piece(db, asking, id)
  var story = Story {
    ticket: pieces.ticket(db, asking, id, piece),
    history: piece.order.history.map(event => Entry {
      at: event.at,
      by: account.name_of(db, event.by),
      step: event.step,
      remark: event.remark,
    }),
  }

  if access.may_see_everyone(asking) {
    story.contenders = contenders(db, piece)
    story.customer_email = database.members().get(piece.order.customer_id)?.name
  }

  story
}

// Gives the best first.
fn contenders(db: State, piece: Piece) -> List<Contender> {
  ranked = piece.order.standings.sorted_by(it => (not it.has_room, -it.gain, it.queue))
  ranked.map(standing => Contender {
    id: standing.apprentice_id,
    name: account.name_of(db, standing.apprentice_id),
    gain: standing.gain,
    queue: standing.queue,
    has_room: standing.has_room,
    is_chosen: standing.apprentice_id == piece.apprentice_id,
  })
}
