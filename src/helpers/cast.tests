// The workshops that scenes start from, and the steps that people take in them.
import calls { Edit, ExportCall, Seen }
import server/scenarios { TestClient }
import ../apprentices
import ../model/catalog { Limit, Name, Price, SkillIds, Times }
import ../model/order { Step }
import ../pieces { Ticket }
import ../products { ProductDetails }
import ../records
import ../setup
import ../shop
import ../skills { SkillDetails }
import ../stories
import ../workshop
import ./accounts { invited, joined, signed_in }

// ## Workshops to start from

pub data Cast {
  master: TestClient,
  lena: TestClient,
  jonas: TestClient,
  ann: TestClient,
  lena_id: Text,
  jonas_id: Text,
  sawing: Text,
  gluing: Text,
  stool: Text,
  box: Text,
}

// Lena and then Jonas are enrolled, and each should saw twice and glue once. A stool exercises
// both skills, and a box only gluing. Ann is a customer.
pub fn assemble() -> Cast {
  master = signed_in("master")
  (sawing, gluing) = (add_skill(master, "Sawing", 2), add_skill(master, "Gluing", 1))
  stool = add_product(master, "Stool", 18.50, [sawing, gluing])
  box = add_product(master, "Box", 9, [gluing])
  (lena, lena_id) = invited("lena", :apprentice)
  (jonas, jonas_id) = invited("jonas", :apprentice)
  Cast { master, lena, jonas, ann: joined("ann"), lena_id, jonas_id, sawing, gluing, stool, box }
}

// Returns the master of a workshop that has the suggested catalog, and nobody else yet.
pub fn open_with_suggested_catalog() -> TestClient {
  master = signed_in("master")
  master.send(Server.setup.add_suggested_catalog())
  master
}

// A workshop with the suggested catalog, whose only apprentice has a piece of Ann's and no room.
pub data FullShop {
  master: TestClient,
  lena: TestClient,
  lena_id: Text,
  ann: TestClient,
  anns: Text,
}

pub fn fill_lenas_bench(product: Str) -> FullShop {
  master = open_with_suggested_catalog()
  ((lena, lena_id), ann) = (invited("lena", :apprentice), joined("ann"))
  set_usual_limit(master, 1)
  anns = order(ann, product)
  FullShop { master, lena, lena_id, ann, anns }
}

// ## What the master sets

pub fn add_skill(master: TestClient, name: Name, target: Times) -> Text {
  master.send(Server.skills.add(SkillDetails { name, target }))
}

pub fn skill_named(master: TestClient, name: Str) -> Text {
  skills = master.send(Server.skills.list())
  copy (skills.first_where(it => it.skill.name == name) else panic("there's no such skill")).id
}

pub fn add_product(master: TestClient, name: Name, price: Price, skills: SkillIds) -> Text {
  master.send(Server.products.add(ProductDetails { name, price, skills }))
}

pub fn change_product(master: TestClient, id: Str, change: fn(edit ProductDetails)) {
  was = master.send(Server.products.one(id))
  var now = copy was
  change(edit now)
  _ = master.send(Server.products.update(id, Edit.of(was, now)))
}

pub fn set_usual_limit(master: TestClient, limit: Limit?) {
  was = master.send(Server.apprentices.usual_limit())
  _ = master.send(Server.apprentices.set_usual_limit(Edit.of(was, limit)))
}

pub fn set_own_limit(master: TestClient, id: Str, limit: Limit?) {
  was = master.send(Server.records.one(id)).own_limit
  _ = master.send(Server.apprentices.set_limit(id, Edit.of(was, limit)))
}

// With none, they go back to the skill's usual number.
pub fn set_own_target(master: TestClient, id: Str, skill_id: Str, target: Times?) {
  lines = master.send(Server.records.one(id)).lines
  was = lines.first_where(it => it.skill_id == skill_id)?.own_target
  _ = master.send(Server.apprentices.set_target(id, skill_id, Edit.of(was, target)))
}

// ## Orders

// Orders a product that's on offer, and returns the order's id.
pub fn order(customer: TestClient, name: Str, wishes: Str = "") -> Text {
  customer.send(Server.shop.place(seen_offer(customer, name), wishes))
}

pub fn seen_offer(customer: TestClient, name: Str) -> Seen<shop.Offer> {
  offer = customer.send(Server.shop.front()).on_offer.first_where(it => it.name == name)
  Seen.of(offer else panic("that isn't on offer"))
}

pub fn offered_to(customer: TestClient) -> List<Text> {
  customer.send(Server.shop.front()).on_offer.map(it => copy it.name)
}

pub fn Cast.on_offer(self) -> List<Text> { offered_to(@ann) }

// How many open pieces each apprentice has, with Lena's first.
pub fn Cast.queues(self) -> List<Int> {
  @master.send(Server.records.everyone()).map(it => it.queue)
}

// A piece as the master sees it.
pub fn Cast.ticket(self, id: Str) -> Ticket { @master.send(Server.stories.one(id)).ticket }

// The name of the apprentice who has a piece.
pub fn maker_of(master: TestClient, id: Str) -> Text {
  master.send(Server.stories.one(id)).ticket.apprentice
}

// Has `user` take a step with the piece as it is now.
pub fn Cast.step(self, user: TestClient, id: Str, step: Step, remark: Str = "") {
  user.send(step_call(@master, id, step, remark))
}

// The call that the page would make for that, from what `master` is shown now.
pub fn step_call(master: TestClient, id: Str, step: Step, remark: Str = "") -> ExportCall<()> {
  seen = Seen.of(master.send(Server.stories.one(id)).ticket.version)
  if step is not :reassign { return Server.pieces.advance(seen, step, remark) }
  Server.pieces.reassign(seen, Seen.of(master.send(Server.workshop.successor(id)).id), remark)
}

// Has a piece finished by its maker, and passed.
pub fn see_through(master: TestClient, maker: TestClient, id: Str) {
  maker.send(step_call(master, id, :finish))
  master.send(step_call(master, id, :pass))
}

// Every order, as in "1 Stool for ann by lena".
pub fn book(master: TestClient) -> List<Text> {
  master.send(Server.workshop.order_book())
    .map(it => "{it.number} {it.name} for {it.customer} by {it.apprentice}")
}

// ## Requests

// Joins the waiting list for a product, and returns the request's id.
pub fn ask(customer: TestClient, name: Str, wishes: Str = "") -> Text {
  customer.send(Server.shop.ask(seen_for_waiting_list(customer, name), wishes))
}

pub fn seen_for_waiting_list(customer: TestClient, name: Str) -> Seen<shop.Offer> {
  offer = customer.send(Server.shop.front()).taking_requests.first_where(it => it.name == name)
  Seen.of(offer else panic("that isn't taking requests"))
}

pub fn taking_requests(customer: TestClient) -> List<Text> {
  customer.send(Server.shop.front()).taking_requests.map(it => copy it.name)
}
