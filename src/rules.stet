// The tests that `State.rules` makes of each order, request or apprentice that's added, edited or
// removed. They're written apart from the code that does the work, so that one slip can't change
// both.
import server/members { Member, Members }
import server/private_rows { Private }
import server/saved_state { Tx }
import ./brief
import ./dispatch
import ./model/matching
import ./model/order { Order, Piece, Stage, Step }
import ./model/practice { Bench }
import ./model/request { Asked, Request, Status }
import ./roles { Role }
import ./state { Apprentice, State }

// `was` is none for a new order, and `now` for one that's being removed.
pub data Change {
  id: Text,
  was: Piece?,
  now: Piece?,
  user_id: Text,
  is_by_master: Bool,
  at: Moment,
}

// Only `State.rules` may call this, as the claim in main.stet makes sure.
pub fn each_order(before: State, after: State, tx: Tx, rule: fn(Change) -> Bool) -> Bool {
  is_by_master = tx.role >= Role.master.rank()
  after.orders.all_changes(before.orders, (id, was, now) => {
    rule(Change {
      id,
      was: open(was),
      now: open(now),
      user_id: tx.user_id,
      is_by_master,
      at: tx.now,
    })
  })
}

fn open(stored: Private<Order>?) -> Piece? {
  row = try stored
  Piece { apprentice_id: row.owner, order: try row.read(private_rows.read_as(row.owner)) }
}

// ## Terms

// This names what may change, so a field that's added later is fixed until it's listed here.
pub fn Change.keeps_terms(self) -> Bool {
  old_order = (@was else return true).order
  order = (@now else return false).order
  Order { stage, history, standings, .. } = order
  order == Order { ..old_order, stage, history, standings }
    and (standings == old_order.standings or @was?.apprentice_id != @now?.apprentice_id)
}

// Whether it's a new order from the waiting list. The change that made it may be anyone's, and may
// have made others first, so it has rules of its own.
fn Change.is_served(self) -> Bool { @was is none and @now?.order.request_id is not none }

pub fn Change.is_placed_as_listed(self, before: State) -> Bool {
  if @was is not none or @is_served() { return true }
  order = (@now else return true).order
  product = before.products.get(order.product_id) else return false
  product.is_listed
    and order.name == product.name
    and order.description == product.description
    and order.drawing == product.drawing
    and order.price == product.price
    and order.skills == product.skills
    and order.customer_id == @user_id
    and order.is_counter_order == @is_by_master
    and order.stage is :queued
}

// The request names its order, and never changes again, so it can't have a second.
pub fn Change.is_made_as_asked(self, after: State) -> Bool {
  if not @is_served() { return true }
  order = (@now else return true).order
  request_id = order.request_id else return true
  Asked { customer_id, request } = open_request(after.requests.get(request_id)) else return false
  request.status == :served(@id)
    and is_listed(after, order.product_id)
    and order.product_id == request.product_id
    and order.name == request.product.name
    and order.description == request.product.description
    and order.drawing == request.product.drawing
    and order.price == request.product.price
    and order.skills == request.product.skills
    and order.wishes == request.wishes
    and order.customer_id == customer_id
    and order.is_counter_order == request.is_counter_request
    and order.stage is :queued
}

fn is_listed(db: State, product_id: Str) -> Bool { db.products.get(product_id)?.is_listed == true }

// The limit on a customer's orders in a day goes by `placed_at`.
pub fn Change.is_next_in_the_book(self, before: State) -> Bool {
  if @was is not none { return true }
  order = (@now else return true).order
  (@is_served() or order.number == before.orders.size() + 1) and order.placed_at == @at
}

// ## Stages

fn Change.reaches(self, stage: Stage) -> Bool {
  @now?.order.stage == stage and @was?.order.stage != stage
}

pub fn Change.is_own_work(self) -> Bool {
  @was?.apprentice_id == @user_id or not (@reaches(:started) or @reaches(:finished))
}

pub fn Change.is_fair_verdict(self) -> Bool {
  (@is_by_master and @was?.order.stage == :finished)
    or not (@reaches(:passed) or @reaches(:sent_back))
}

pub fn Change.is_inspected_by_another(self) -> Bool {
  @was?.apprentice_id != @user_id or not @reaches(:passed)
}

pub fn Change.leaves_only_once_passed(self) -> Bool {
  (@is_by_master and @was?.order.stage == :passed) or not @reaches(:collected)
}

pub fn Change.keeps_a_pass(self) -> Bool {
  old_piece = @was else return true
  if old_piece.order.stage is not (:passed | :collected) { return true }
  @now is some(piece)
    and piece.apprentice_id == old_piece.apprentice_id
    and piece.order.stage is :passed | :collected
}

pub fn Change.cancels_in_time(self) -> Bool {
  @is_by_master
    or (@was is some(piece)
      and piece.order.customer_id == @user_id
      and not piece.order.is_counter_order
      and piece.order.stage is :queued)
    or not @reaches(:canceled)
}

pub fn Change.moves_forward(self) -> Bool {
  (from, to) = ((@was else return true).order.stage, (@now else return true).order.stage)
  to == from or may_follow(from, to)
}

table may_follow(from: Stage, to: Stage) -> Bool {
  :queued                | :started or :finished or :canceled => true
  :started or :sent_back | :finished or :canceled             => true
  :finished              | :sent_back or :passed or :canceled => true
  :passed                | :collected                         => true
  _                      | _                                  => false
}

// ## History

// So an order can't change without a step, and nobody can add a remark without taking one.
pub fn Change.is_recorded(self) -> Bool {
  history = (@now else return true).order.history
  earlier = (@was else return history.is_empty()).order.history
  event = history.last() else return false
  history[..history.size - 1] == earlier
    and event.by == @user_id
    and event.at == @at
    and @is_step(event.step)
}

fn Change.is_step(self, step: Step) -> Bool {
  match step {
    :start => @reaches(:started)
    :finish => @reaches(:finished)
    :send_back => @reaches(:sent_back)
    :pass => @reaches(:passed)
    :hand_over => @reaches(:collected)
    :cancel => @reaches(:canceled)
    :reassign => @was?.apprentice_id != @now?.apprentice_id
  }
}

// The other rules should add up to this one, which says what an apprentice would lose if they
// didn't. It's true of a new order, and stays true.
pub fn Change.credits_the_finisher(self) -> Bool {
  if @was is some(old_piece) and not is_with_its_finisher(old_piece) { return true }
  is_with_its_finisher(@now else return true)
}

fn is_with_its_finisher(piece: Piece) -> Bool {
  piece.order.stage is not (:finished | :passed | :collected)
    or piece.order.history.last_where(event => event.step is :finish)?.by == piece.apprentice_id
}

// ## Apprentices

pub fn Change.moves_only_by_master(self) -> Bool {
  @is_by_master or @was is none or @was?.apprentice_id == @now?.apprentice_id
}

// Once a piece is finished, the credit for it is its apprentice's, unless it's sent back.
pub fn Change.moves_only_unfinished(self) -> Bool {
  (old_piece, piece) = (@was else return true, @now else return true)
  piece.apprentice_id == old_piece.apprentice_id
    or (old_piece.order.stage is :queued | :started | :sent_back
      and piece.order.stage == old_piece.order.stage)
}

// This asks their account, so it holds even if the list of apprentices is wrong.
pub fn Change.goes_to_no_invitee(self, accounts: Members) -> Bool {
  apprentice_id = (@now else return true).apprentice_id
  @was?.apprentice_id == apprentice_id or accounts.get(apprentice_id)?.invited != true
}

pub fn Change.goes_to_the_best(self, before: State) -> Bool {
  // This gathers the records as the code does, so what it accepts is proved from the rows.
  claim if result
      and not @is_served()
      and @now is some(piece)
      and @was?.apprentice_id != piece.apprentice_id {
    brief.gains_the_most(before, piece.apprentice_id, piece.order.skills, @was?.apprentice_id)
      and (@was is not none or brief.can_take(before, piece.apprentice_id, piece.order.skills))
  }

  Piece { apprentice_id, order } = @now else return true
  if @was?.apprentice_id == apprentice_id or @is_served() { return true }
  team = dispatch.team(before, without: @was?.apprentice_id)

  prove every bench in team {
    bench.gain(order.skills) == brief.unmet(before, bench.id, order.skills)
      and bench.queue == brief.queue(before, bench.id)
      and bench.has_room() == brief.has_room(before, bench.id)
  }

  // A piece that's reassigned has to be made, even if nobody else needs the practice or has room.
  is_best(team, apprentice_id, order.skills)
    and (@was is not none or matching.can_be_taken(team, order.skills))
}

pub fn is_best(team: [Bench], apprentice_id: Str, skills: [Text]) -> Bool {
  team.any(
    chosen => chosen.id == apprentice_id and team.all(rival => is_no_better(rival, chosen, skills))
  )
}

fn is_no_better(rival: Bench, chosen: Bench, skills: [Text]) -> Bool {
  if rival.has_room() != chosen.has_room() { return chosen.has_room() }
  rival.gain(skills) < chosen.gain(skills)
    or (rival.gain(skills) == chosen.gain(skills) and rival.queue >= chosen.queue)
}

// ## Requests

// `was` is none for a new request, and `now` for one that's being removed.
pub data RequestChange {
  id: Text,
  was: Asked?,
  now: Asked?,
  user_id: Text,
  is_by_master: Bool,
  at: Moment,
}

// Only `State.rules` may call this, too.
pub fn each_request(before: State, after: State, tx: Tx, rule: fn(RequestChange) -> Bool) -> Bool {
  is_by_master = tx.role >= Role.master.rank()
  after.requests.all_changes(before.requests, (id, was, now) => {
    rule(RequestChange {
      id,
      was: open_request(was),
      now: open_request(now),
      user_id: tx.user_id,
      is_by_master,
      at: tx.now,
    })
  })
}

fn open_request(stored: Private<Request>?) -> Asked? {
  row = try stored
  Asked { customer_id: row.owner, request: try row.read(private_rows.read_as(row.owner)) }
}

pub fn RequestChange.keeps_terms(self) -> Bool {
  (was, now) = (@was else return true, @now else return false)
  now.customer_id == was.customer_id
    and now.request == Request { ..was.request, status: now.request.status }
}

pub fn RequestChange.is_asked_as_listed(self, before: State) -> Bool {
  if @was is not none { return true }
  Asked { customer_id, request } = @now else return true
  product = before.products.get(request.product_id) else return false
  product.is_listed
    and request.product == product
    and customer_id == @user_id
    and request.is_counter_request == @is_by_master
    and request.asked_at == @at
}

pub fn RequestChange.ends_only_once(self) -> Bool {
  status = (@was else return true).request.status
  status is :waiting or @now?.request.status == status
}

// The status that the request has just been given, if any.
fn RequestChange.new_status(self) -> Status? {
  status = (try @now).request.status
  if @was?.request.status == status { none } else { status }
}

pub fn RequestChange.is_withdrawn_by_its_owner(self) -> Bool {
  if @new_status() != :withdrawn { return true }
  Asked { customer_id, request } = @now else return true
  customer_id == @user_id and (@is_by_master or not request.is_counter_request)
}

pub fn RequestChange.is_ended_for_cause(self, after: State) -> Bool {
  request = (@now else return true).request
  match @new_status() else return true {
    :declined(reason) => @is_by_master and not reason.is_blank()
    :unlisted => not is_listed(after, request.product_id)
    :account_disabled => @is_by_master and not request.is_counter_request
    :waiting | :served(_) | :withdrawn => true
  }
}

pub fn RequestChange.is_served_by_an_order(self, after: State) -> Bool {
  :served(order_id) = (@new_status() else return true) else return true
  open(after.orders.get(order_id))?.order.request_id == @id
}

pub spec fn serves_nothing(before: State, after: State) -> Bool {
  every id: Text {
    before.orders.row(id) is not none or open(after.orders.row(id))?.order.request_id is none
  }
}

// Takes back the orders that this change made from requests, and goes down the list again. Each
// request that someone can take has to be the next order, and with the best of them.
pub fn serves_in_turn(before: State, after: State) -> Bool {
  var line = after.waiting_ids(), unserved = copy after
  _ = after.requests.all_changes(before.requests, (id, _, now) => {
    if open_request(now)?.request.status is some(:served(order_id)) {
      line.push(id)

      // allow(lost-edit): This copy is only for working out how things stood.
      unserved.orders.remove(order_id)
    }

    true
  })

  if line.is_empty() { return true }
  var team = dispatch.team(unserved), number = unserved.orders.size() + 1
  for id in line.sorted() {
    Request { product, status, .. } =
      (open_request(after.requests.get(id)) else return false).request
    if team.any(bench => bench.can_take(product.skills)) == (status is :waiting) { return false }
    :served(order_id) = status else continue
    Piece { apprentice_id, order } = open(after.orders.get(order_id)) else return false
    if order.number != number or not is_best(team, apprentice_id, product.skills) { return false }
    for edit bench in team {
      if bench.id == apprentice_id { bench = bench.with_piece(product.skills) }
    }

    number += 1
  }

  true
}

// ## The list of apprentices

// Accepting an invitation changes nothing that the master has decided.
pub fn keeps_enrollment(was: Apprentice?, now: Apprentice?) -> Bool {
  (old_row, row) = (was else return false, now else return false)
  row == Apprentice { ..old_row, is_invited: row.is_invited }
}

// Someone whose invitation was withdrawn has no account.
pub fn is_invited_as_account_says(was: Apprentice?, now: Apprentice?, account: Member?) -> Bool {
  is_invited = (now else return true).is_invited
  was?.is_invited == is_invited or is_invited == (account?.invited else true)
}
