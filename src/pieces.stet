// Orders as the workshop sees them, and the steps that its people take.
import calls { Seen }
import server/backend { Staff, Tx, User }
import server/private_rows { Private }
import ./access { Caller }
import ./account
import ./brief
import ./disabling
import ./dispatch
import ./model/catalog { Drawing, Euros }
import ./model/order { Event, Piece, Remark, Stage, Step }
import ./notices
import ./reasons
import ./roles { Role }
import ./state { Presence, State }

// A piece as someone saw it. Every step adds to `revision`, so a late press of Pass can't pass a
// piece that has been sent back and finished again since.
pub data Version { id: Text, revision: Int }

// `steps` are the ones that the viewer may take now, and `to_mend` is why it was last sent back.
pub data Ticket {
  key id: Text,
  version: Version,
  number: Int,
  name: Text,
  description: Text,
  drawing: Drawing,
  price: Euros,
  skills: List<Text>,
  wishes: Text,
  customer: Text,
  apprentice: Text,
  presence: Presence,
  is_with_invitee: Bool,
  stage: Stage,
  placed_at: Moment,
  changed_at: Moment,
  to_mend: Text,
  steps: List<Step>,
}

fn version(id: Str, piece: Piece) -> Version { Version { id, revision: piece.order.history.size } }

pub fn ticket(db: State, asking: Caller, id: Str, piece: Piece) -> Ticket {
  order = piece.order
  apprentice = db.apprentices.get(piece.apprentice_id)
  Ticket {
    id,
    version: version(id, piece),
    number: order.number,
    name: order.name,
    description: order.description,
    drawing: order.drawing,
    price: order.price,
    skills: db.skill_names(order.skills),
    wishes: order.wishes,
    customer: account.name_of(db, order.customer_id),
    apprentice: account.name_of(db, piece.apprentice_id),
    presence: apprentice?.presence else :left,
    is_with_invitee: apprentice?.is_invited == true,
    stage: order.stage,
    placed_at: order.placed_at,
    changed_at: order.history.last()?.at else order.placed_at,
    to_mend: order.remark_at(:send_back),
    steps: Step.all.filter(step => {
      access.step_refusal(asking, piece, step) is none and order.stage.after(step) is not none
    }),
  }
}

// An apprentice's pieces, with the oldest first.
export query bench(user: User, db: State, apprentice_id: Text?) -> List<Ticket> {
  claim if succeeds and user.role < Role.master.rank() {
    user.role >= Role.apprentice.rank()
      and (every shown in result { db.orders.row(shown.id)?.owner == user.id })
  }

  asking = access.caller(user)
  reader = access.reader_for(asking, apprentice_id else user.id)
  ids = db.orders.all_with_key(it => it.apprentice, reader.owner).keys()
  ids.map(id => ticket(db, asking, id, access.piece(db, asking, id)))
}

// Takes any step but a reassignment.
export mutation advance(
  _user: User,
  edit db: State,
  edit tx: Tx,
  seen: Seen<Version>,
  step: Step,
  remark: Remark = "",
) {
  if step is :reassign {
    fail calls.invalid("Reload the page to see who is next in line.")
  }

  piece = after_step(db, tx, seen, step, remark)
  notices.add_for_order(edit tx, seen.value.id, piece.order)
  db.orders.put(seen.value.id, Private(piece.apprentice_id, piece.order))
}

// `successor` is the id of whoever the master was told it would go to. It doesn't choose them, but
// stops the piece from going to anyone else.
export mutation reassign(
  _user: User,
  edit db: State,
  edit tx: Tx,
  seen: Seen<Version>,
  successor: Seen<Text?>,
  remark: Remark = "",
) {
  claim if succeeds { db.orders.row(seen.value.id)?.owner == successor.value }

  piece = after_step(db, tx, seen, :reassign, remark)
  dispatch.assign(edit db, seen.value.id, piece.order, without: piece.apprentice_id)
  successor.check_unchanged(
    db.orders.get(seen.value.id)?.owner,
    message: "Someone else is next in line now, so it hasn't been reassigned.",
  )
}

// `passed` is how many were left to be collected, since a pass is never undone.
pub data Cancellations { canceled: Int = 0, passed: Int = 0 }

// Counter orders are the workshop's, and stay. This sends no mail, which would otherwise go out if
// the account were enabled again soon enough.
pub fn cancel_for_disabled_account(
  staff: Staff,
  edit db: State,
  tx: Tx,
  customer_id: Text,
  reason: Remark,
) -> Cancellations {
  spec event = Event { at: tx.now, by: tx.user_id, step: :cancel, remark: reason }
  claim identical(db, State { ..old db, orders: db.orders })
  claim disabling.only_cancels_own_orders(old db, db, customer_id, event)
  claim if succeeds {
    every id: Text { not disabling.is_due(db, id, customer_id) }
  }

  var tally = Cancellations {}
  ids = db.orders.all_with_key(it => it.customer, customer_id).keys()
  prove every id: Text {
    ids.has(id) == (brief.order(db, id)?.customer_id == customer_id)
  }

  for done, id in ids {
    invariant identical(db, State { ..old db, orders: db.orders })
    invariant disabling.only_cancels_own_orders(old db, db, customer_id, event)
    invariant every i in 0..done { not disabling.is_due(db, ids[i], customer_id) }

    var piece = access.piece(db, access.master(staff), id)
    prove identical(brief.order(db, id), some(piece.order))
    prove piece.order.customer_id == customer_id
    spec was = db
    if piece.order.is_counter_order { continue }
    if piece.order.advance(Event { at: tx.now, by: tx.user_id, step: :cancel, remark: reason }) {
      db.orders.put(id, Private(piece.apprentice_id, piece.order))
      prove disabling.is_due(was, id, customer_id)
      prove identical(was.orders.row(id), (old db).orders.row(id))
      prove disabling.is_canceled(was, db, id, event)
      tally.canceled += 1
    } else if piece.order.stage is :passed {
      tally.passed += 1
    }
  }

  tally
}

// The piece as it is after this step, if the caller may take that now. It isn't saved yet.
fn after_step(db: State, tx: Tx, seen: Seen<Version>, step: Step, remark: Remark) -> Piece {
  (asking, id) = (access.author(tx), seen.value.id)
  piece = access.piece(db, asking, id)
  if access.step_refusal(asking, piece, step) is some(reason) { fail calls.forbidden(reason) }
  seen.check_unchanged(version(id, piece))

  if step is :cancel { reasons.check_given(remark, field: "remark") }
  if step is :send_back and remark.is_blank() {
    fail calls.invalid("Say what needs more work.", field: "remark")
  }

  var order = copy piece.order
  if not order.advance(Event { at: tx.now, by: tx.user_id, step, remark }) {
    fail calls.invalid(why_not(order.stage))
  }

  Piece { ..piece, order }
}

table why_not(stage: Stage) -> Str {
  :queued                => "That piece hasn't been begun yet."
  :started or :sent_back => "That piece is still being made."
  :finished              => "That piece is waiting for inspection."
  :passed                => "That piece has already passed."
  :collected             => "That piece has been collected."
  :canceled              => "That order has been canceled."
}
