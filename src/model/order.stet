// An order, and the stages that its piece goes through.
import ./catalog { Description, Drawing, Name, Price, Product, SkillIds }

pub type Stage = queued | started | finished | sent_back | passed | collected | canceled

// An open piece is in its apprentice's queue, and counts as practice that's assigned.
pub fn Stage.is_open(self) -> Bool { self is :queued | :started | :finished | :sent_back }

pub fn Stage.has_passed(self) -> Bool { self is :passed | :collected }

pub type Step = start | finish | send_back | pass | hand_over | reassign | cancel

// The stage that a step leads to, or none if it can't be taken now.
pub table Stage.after(self, step: Step) -> Stage? {
  :queued                           | :start               => :started
  :queued or :started or :sent_back | :finish              => :finished
  :finished                         | :send_back           => :sent_back
  :finished                         | :pass                => :passed
  :passed                           | :hand_over           => :collected
  :queued or :started or :sent_back | :reassign            => self
  :queued or :started or :finished or :sent_back | :cancel => :canceled
  _                                 | _                    => none
}

pub type Remark = Text where it.char_count() <= 500, "Keep this to 500 characters."

// `by` is the id of whoever took the step.
pub data Event { at: Moment, by: Text, step: Step, remark: Remark }

// How an apprentice compared when an order was given out. `gain` is how many of its skills were
// unmet for them, and `queue` is how many open pieces they had.
pub data Standing { apprentice_id: Text, gain: Int, queue: Int, has_room: Bool = true }

// The product is copied in, so that editing the catalog doesn't change what was agreed or learned.
pub data Order {
  number: Int,
  customer_id: Text,
  product_id: Text,
  name: Name,
  description: Description,
  drawing: Drawing,
  price: Price,
  skills: SkillIds,
  wishes: Remark,
  placed_at: Moment,
  standings: List<Standing>,
  stage: Stage = :queued,
  history: List<Event> = [],
  is_counter_order: Bool = false,  // A master placed it. The first release didn't record that.
  request_id: Text? = none,        // if it came from the waiting list
}

// An order for this product, which hasn't been given to anyone yet.
pub fn Order.new(
  number: Int,
  customer_id: Text,
  product_id: Text,
  product: Product,
  wishes: Remark,
  placed_at: Moment,
  is_counter_order: Bool,
) -> Order {
  Product { name, description, drawing, price, skills, .. } = product
  Order {
    number,
    customer_id,
    product_id,
    name,
    description,
    drawing,
    price,
    skills,
    wishes,
    placed_at,
    standings: [],
    is_counter_order,
  }
}

// An order with the apprentice who has it.
pub data Piece { apprentice_id: Text, order: Order }

// Takes a step and adds it to the history. Returns false if it can't be taken now.
pub fn Order.advance(edit self, event: Event) -> Bool {
  @stage = @stage.after(event.step) else return false
  @history.push(event)
  true
}

// What was said the last time that this step was taken.
pub fn Order.remark_at(self, step: Step) -> Text {
  @history.last_where(event => event.step == step)?.remark else ""
}
