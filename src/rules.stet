// The tests that `State.rules` makes of each order that a change adds, edits or removes. They're
// written apart from the code that does the work, so that one slip can't change both.
import server/private_rows { Private }
import ./model/order { Order, Piece, Stage }
import ./state { State }

// Only `State.rules` may call this, as the claim in main.stet makes sure.
pub fn open(stored: Private<Order>?) -> Piece? {
  row = try stored
  Piece { apprentice_id: row.owner, order: try row.read(private_rows.read_as(row.owner)) }
}

pub fn keeps_terms(was: Piece?, now: Piece?) -> Bool {
  old_order = (was else return true).order
  order = (now else return false).order
  order.customer_id == old_order.customer_id
    and order.name == old_order.name
    and order.price == old_order.price
    and order.skills == old_order.skills
}

pub fn is_placed_as_listed(before: State, user_id: Str, was: Piece?, now: Piece?) -> Bool {
  if was is not none { return true }
  order = (now else return true).order
  product = before.products.get(order.product_id) else return false
  product.is_listed
    and order.price == product.price
    and order.skills == product.skills
    and order.customer_id == user_id
    and order.stage is :queued
}

// Whether the change has just moved the piece to this stage.
fn reaches(stage: Stage, was: Piece?, now: Piece?) -> Bool {
  now?.order.stage == stage and was?.order.stage != stage
}

pub fn is_worked_by_its_apprentice(user_id: Str, was: Piece?, now: Piece?) -> Bool {
  was?.apprentice_id == user_id or not (reaches(:started, was, now) or reaches(:finished, was, now))
}

pub fn is_judged_by_the_master(is_master: Bool, was: Piece?, now: Piece?) -> Bool {
  (is_master and was?.order.stage == :finished)
    or not (reaches(:passed, was, now) or reaches(:sent_back, was, now))
}

pub fn leaves_only_once_passed(is_master: Bool, was: Piece?, now: Piece?) -> Bool {
  (is_master and was?.order.stage == :passed) or not reaches(:collected, was, now)
}

pub fn keeps_what_has_passed(was: Piece?, now: Piece?) -> Bool {
  old_piece = was else return true
  if old_piece.order.stage is not (:passed | :collected) { return true }
  now is some(piece)
    and piece.apprentice_id == old_piece.apprentice_id
    and piece.order.stage is :passed | :collected
}

pub fn is_canceled_in_time(is_master: Bool, user_id: Str, was: Piece?, now: Piece?) -> Bool {
  is_master
    or (was is some(piece) and piece.order.customer_id == user_id and piece.order.stage is :queued)
    or not reaches(:canceled, was, now)
}

pub fn is_reassigned_by_the_master(is_master: Bool, was: Piece?, now: Piece?) -> Bool {
  is_master or was is none or was?.apprentice_id == now?.apprentice_id
}

pub fn goes_to_the_best(before: State, was: Piece?, now: Piece?) -> Bool {
  Piece { apprentice_id, order } = now else return true
  if was?.apprentice_id == apprentice_id { return true }

  rivals = before.taking_orders(without: was?.apprentice_id)
  (gain, queue) = gain_and_queue(before, apprentice_id, order.skills)

  // A piece that's reassigned has to be made, even if nobody else needs the practice.
  rivals.has(apprentice_id) and (gain > 0 or was is not none) and rivals.all(id => {
    (their_gain, their_queue) = gain_and_queue(before, id, order.skills)
    their_gain < gain or (their_gain == gain and their_queue >= queue)
  })
}

fn gain_and_queue(db: State, apprentice_id: Str, skills: [Text]) -> (Int, Int) {
  trainee = db.trainee(private_rows.read_as(apprentice_id))
  (trainee.gain(skills), trainee.queue())
}
