// Who may see and do what. Exports get their private rows through these functions, and don't test
// the user themselves.
import calls
import server/backend { Staff, Tx, User }
import server/members { Member }
import server/private_rows { Private, Reader }
import ./account
import ./model/catalog { Drawing, Euros }
import ./model/order { Event, Order, Piece, Stage, Step }
import ./model/request { Asked, Request, Status }
import ./roles { Role }
import ./state { State }

// Who is asking. Only this module can make one, from what the server knows of their session.
pub check Caller { pub readonly id: Text, pub readonly role: Role }

pub fn caller(user: User) -> Caller { Caller { id: user.id, role: roles.with_rank(user.role) } }
pub fn master(staff: Staff) -> Caller { Caller { id: staff.id, role: roles.with_rank(staff.role) } }

// Inside a mutation, this is the caller as `State.rules` knows them.
pub fn author(tx: Tx) -> Caller { Caller { id: tx.user_id, role: roles.with_rank(tx.role) } }

// ## Accounts

// A maker's name goes into the shop's mail, even after they've left.
pub fn may_choose_own_name(db: State, asking: Caller) -> Bool {
  asking.role is :master or not db.apprentices.has(asking.id)
}

// ## The workshop

// The key to one apprentice's pieces and skill record.
pub fn reader_for(asking: Caller, apprentice_id: Str) -> Reader {
  claim succeeds
    == (asking.role is :master or (asking.role is :apprentice and asking.id == apprentice_id))
  claim if succeeds { result.owner == apprentice_id }

  match asking.role {
    :master => {}
    :apprentice => if asking.id != apprentice_id {
      fail calls.not_found("That isn't on your bench.")
    }
    :customer => fail calls.forbidden("That's only for the people in the workshop.")
  }

  private_rows.read_as(apprentice_id)
}

// How the apprentices compared is part of their records, so one mustn't see it of another.
pub fn may_see_everyone(asking: Caller) -> Bool { asking.role is :master }

pub fn piece(db: State, asking: Caller, id: Str) -> Piece {
  claim if succeeds {
    db.orders.row(id)?.owner == result.apprentice_id
      and (asking.role is :master
        or (asking.role is :apprentice and asking.id == result.apprentice_id))
  }

  // A piece that doesn't exist is refused in the same way as someone else's.
  stored = db.orders.get(id)
  reader = reader_for(asking, stored?.owner else "")
  row = stored else fail calls.not_found("There's no such piece.")
  Piece {
    apprentice_id: row.owner,
    order: row.read(reader) else panic("the reader is its owner's"),
  }
}

// Returns why the caller may not take this step, or none if they may. The buttons on the page come
// from this too.
pub fn step_refusal(asking: Caller, of: Piece, step: Step) -> Str? {
  step_rules(step, is_master: asking.role is :master, is_maker: asking.id == of.apprentice_id)
}

table step_rules(step: Step, is_master: Bool, is_maker: Bool) -> Str? {
  :start or :finish   | _    | true => none
  :start or :finish   | _    | _    => "Only the apprentice who has this piece can do that."
  :pass               | true | true => "You made this piece, so another master has to inspect it."
  _                   | true | _    => none
  :pass or :send_back | _    | _    => "Only the master can pass a piece or send it back."
  _                   | _    | _    => "Only the master can do that."
}

// ## Customers

// The master orders for people who come to the counter, and so has no limit.
pub fn may_order_for_others(asking: Caller) -> Bool { asking.role is :master }

// A counter order is the workshop's, so whoever placed it only has it while they're a master.
fn is_still_theirs(role: Role, is_counter_order: Bool) -> Bool {
  role is :master or not is_counter_order
}

fn owns(asking: Caller, order: Order) -> Bool {
  order.customer_id == asking.id and is_still_theirs(asking.role, order.is_counter_order)
}

pub type Progress = ordered | being_made | ready | collected | canceled

// A customer can't tell that a piece is waiting for inspection, or has been sent back.
table progress(stage: Stage) -> Progress {
  :queued                             => :ordered
  :started or :finished or :sent_back => :being_made
  :passed                             => :ready
  :collected                          => :collected
  :canceled                           => :canceled
}

// All that a customer may see of their order. privacy.stet proves that it tells them no more.
pub data Receipt {
  key id: Text,
  name: Text,
  drawing: Drawing,
  price: Euros,
  wishes: Text,
  placed_at: Moment,
  progress: Progress,
  maker: Text?,
  why_canceled: Text,
}

// Returns none if it's someone else's order.
pub fn receipt(db: State, asking: Caller, id: Str, stored: Private<Order>) -> Receipt? {
  claim (result is not none)
    == (stored.read(private_rows.read_as(stored.owner)) is some(saved)
      and saved.customer_id == asking.id
      and (asking.role is :master or not saved.is_counter_order))

  order = try stored.read(private_rows.read_as(stored.owner))
  if not owns(asking, order) { return none }
  customers_part(id, order, maker: account.name_of(db, stored.owner))
}

fn customers_part(id: Str, order: Order, maker: Str) -> Receipt {
  Receipt {
    id,
    name: order.name,
    drawing: order.drawing,
    price: order.price,
    wishes: order.wishes,
    placed_at: order.placed_at,
    progress: progress(order.stage),
    maker: if order.stage.has_passed() { Text(maker) } else { none },
    why_canceled: if order.stage is :canceled { order.remark_at(:cancel) } else { "" },
  }
}

// This is the one change that a customer can make to an order.
pub fn cancel_own_order(edit db: State, tx: Tx, id: Str) {
  stored = db.orders.get(id) else fail calls.not_found("There's no such order.")
  var order: Order =
    stored.read(private_rows.read_as(stored.owner)) else panic("the reader is its owner's")
  if not owns(author(tx), order) { fail calls.not_found("There's no such order.") }
  if order.stage is :canceled { return }
  if order.stage is not :queued {
    fail calls.invalid("The work has begun, so please ask the workshop if you need to cancel.")
  }

  _ = order.advance(Event { at: tx.now, by: tx.user_id, step: :cancel, remark: "" })
  db.orders.put(id, Private(stored.owner, order))
}

// ## The waiting list

// The master may open any request.
pub fn request(_: Staff, db: State, id: Str) -> Asked {
  if not db.requests.has(id) { fail calls.not_found("There's no such request.") }
  db.open_request(id)
}

// All that a customer may see of their request. `place` is none unless it's waiting.
pub data RequestSlip {
  key id: Text,
  name: Text,
  drawing: Drawing,
  price: Euros,
  wishes: Text,
  asked_at: Moment,
  status: Status,
  place: Int?,
}

// Returns none if it's someone else's request, or the workshop's.
fn own_request(asking: Caller, stored: Private<Request>) -> Request? {
  request = try stored.read(private_rows.read_as(asking.id))
  if is_still_theirs(asking.role, request.is_counter_request) { request } else { none }
}

pub fn request_slip(db: State, asking: Caller, id: Text, stored: Private<Request>) -> RequestSlip? {
  claim (result is not none)
    == (stored.owner == asking.id
      and stored.read(private_rows.read_as(stored.owner)) is some(saved)
      and (asking.role is :master or not saved.is_counter_request))

  Request { product_id, product, wishes, asked_at, status, .. } = try own_request(asking, stored)
  RequestSlip {
    id,
    name: product.name,
    drawing: product.drawing,
    price: product.price,
    wishes,
    asked_at,
    status,
    place: if status is :waiting { db.place_in_line(id, product_id) } else { none },
  }
}

pub fn withdraw_own_request(edit db: State, tx: Tx, id: Str) {
  stored = db.requests.get(id) else fail calls.not_found("There's no such request.")
  request = own_request(author(tx), stored) else fail calls.not_found("There's no such request.")
  if request.status is :served(_) {
    fail calls.invalid("That has just become an order. You can cancel it until the work begins.")
  }

  if request.status is :waiting {
    db.save_request(id, stored.owner, Request { ..request, status: :withdrawn })
  }
}

// ## Mail

// Mail tells an account only what it would be shown if it signed in now.
fn as_if_signed_in(customer: Member) -> Caller? {
  if customer.disabled { return none }
  Caller { id: customer.id, role: roles.with_rank(customer.role) }
}

// This reads for someone who isn't the caller, so package.stet keeps it for the mail.
pub fn receipt_for_mail(db: State, customer: Member, id: Str, stored: Private<Order>) -> Receipt? {
  receipt(db, try as_if_signed_in(customer), id, stored)
}

// Whether this account may be sent a mail that's already written, about its order or its request.
pub fn may_be_mailed(customer: Member, is_counter_order: Bool) -> Bool {
  claim result
    == (not customer.disabled and (customer.role >= Role.master.rank() or not is_counter_order))

  as_if_signed_in(customer) is some(asking) and is_still_theirs(asking.role, is_counter_order)
}
