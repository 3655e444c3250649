// What the server saves. Rows are held in memory, and each change is synced to a log on disk before
// the reply is sent.
import server/members
import server/private_rows { Private, Reader }
import server/saved_state { Tx }
import server/store
import ./brief
import ./model/catalog { Description, Limit, Product, Skill, Times }
import ./model/order { Order }
import ./model/practice { Trainee }
import ./model/request { Asked, Request }
import ./roles { Role }
import ./rules { each_order, each_request }
import ./waiting_list

pub type UserName = Text
  where not it.is_blank() and it.char_count() <= 100, "Enter a name of up to 100 characters."

// They've left once their account is disabled or has another role.
pub type Presence = present | away | left

// `is_invited` is true until they've chosen a password. With no `own_limit`, they have the usual
// one.
pub data Apprentice {
  enrolled_at: Moment,
  presence: Presence,
  is_invited: Bool = false,
  own_limit: Limit? = none,
}

pub fn Apprentice.takes_orders(self) -> Bool { @presence is :present and not @is_invited }

// The practice numbers that the master has set for one apprentice, by skill id.
pub data OwnTargets { by_skill: Map<Text, Times> = Map() }

pub data OrderIndexes { apprentice: store.Index<Text>, customer: store.Index<Text> }

pub OrderIndexes is store.Indexes<Text, Private<Order>> {
  fn add_keys(edit self, _id: Text, stored: Private<Order>) {
    @apprentice.add(stored.owner)
    @customer.add(stored.read_for_index(@customer).customer_id)
  }
}

// `waiting_for` has only the requests that are waiting, by their product's id.
pub data RequestIndexes {
  customer: store.Index<Text>,
  is_waiting: store.Index<Bool>,
  waiting_for: store.Index<Text>,
}

pub RequestIndexes is store.Indexes<Text, Private<Request>> {
  fn add_keys(edit self, _id: Text, stored: Private<Request>) {
    @customer.add(stored.owner)
    request = stored.read_for_index(@waiting_for)
    @is_waiting.add(request.status is :waiting)
    if request.status is :waiting { @waiting_for.add(request.product_id) }
  }
}

pub type State {
  // By user id. Show these to others, and not email addresses.
  pub names: store.Table<Text, UserName> = store.Table(),
  pub skills: store.Table<Text, Skill> = store.Table(),
  pub products: store.Table<Text, Product> = store.Table(),
  pub collection: Description = "",  // where and when orders are collected
  pub usual_limit: Limit? = none,
  pub apprentices: store.Table<Text, Apprentice> = store.Table(),  // by user id

  // A skill record is made from these two, so each row is private to its apprentice.
  pub own_targets: store.Table<Text, Private<OwnTargets>> = store.Table(),  // by user id
  pub orders: store.Table<Text, Private<Order>, store.InMemory, OrderIndexes> = store.Table(),

  // Each row is private to whoever asked. A later request has a later id.
  pub requests: store.Table<Text, Private<Request>, store.InMemory, RequestIndexes> = store.Table(),
}

pub State is store.Tables

pub const database = saved_state.Database<State>.new()

// Users sign in with an email address that they've shown is theirs. Their session is in a cookie.
pub const store_options: saved_state.Options = saved_state.Options {
  members: members.Options {
    token_transport: :cookie,
    names: :confirmed_emails,
    top_role: Role.master.rank(),  // so that a master who leaves can be removed by another
  },
}

pub State is saved_state.Stored {
  keeps_members = true
  keeps_jobs = true
  staff_role = Role.master.rank()

  fn add_to_change(before: State, edit after: State, edit tx: Tx) {
    // So what waiting_list.stet proves of the orders that it makes is true of all such orders.
    if not tx.skips_proof {
      proved require rules.serves_nothing(before, after)
    }

    waiting_list.serve(edit after, edit tx)
  }

  // This runs after every change, whichever mutation, job or sign-up made it. If a rule is broken,
  // nothing is saved. Each `proved require` has `stet prove` show that no change can break one.
  fn rules(before: State, after: State, edit tx: Tx) {
    // A new field won't compile until it's listed here, so that someone decides on its rules.
    State {
      names: _,
      skills: _,
      products: _,
      collection: _,
      usual_limit: _,
      apprentices: _,
      own_targets: _,
      orders: _,
      requests: _,
    } = after

    name_rules(before, after, edit tx)
    catalog_rules(before, after, edit tx)
    apprentice_rules(before, after, edit tx)
    order_term_rules(before, after, edit tx)
    stage_rules(before, after, edit tx)
    assignment_rules(before, after, edit tx)
    history_rules(before, after, edit tx)
    request_rules(before, after, edit tx)
    serving_rules(before, after, edit tx)

    // This has to stay here. Stet only passes those functions' `proved require` lines on to each
    // change if `rules` has one of its own.
    proved require brief.leaves_nobody_waiting(after)
  }

  fn invariants(before: State, after: State, edit checks: saved_state.Checks) {
    State { skills, products, .. } = after
    skills_exist = products.all_new_values(
      before.products,
      product => product.skills,
      ids => ids.all(id => skills.has(id)),
    )
    none_in_use_removed = skills.all_changes(before.skills, (id, _, _) => {
      skills.has(id) or after.products_with(id).is_empty()
    })

    kept_skills =
      checks.keeps_rule("a product's skills exist", skills_exist and none_in_use_removed)
    proved require kept_skills
  }
}

// ## The rules, by subject

fn is_by_master(tx: Tx) -> Bool { tx.role >= Role.master.rank() }

fn name_rules(before: State, after: State, edit tx: Tx) {
  only_own_name = after.names.all_changes(before.names, (id, _, _) => id == tx.user_id)
  kept_own_name =
    tx.keeps_rule("only the master can set someone else's name", is_by_master(tx) or only_own_name)
  proved require kept_own_name

  // A maker's name goes into the shop's mail. `was` is none for someone who is joining.
  same_makers = after.names.all_changes(
    before.names,
    (id, was, _) => was is none or not before.apprentices.has(id),
  )
  kept_makers = tx.keeps_rule(
    "only the master renames someone who is or has been an apprentice",
    is_by_master(tx) or same_makers,
  )
  proved require kept_makers
}

fn catalog_rules(before: State, after: State, edit tx: Tx) {
  same_catalog = after.skills.all_changes(before.skills, (_, _, _) => false)
    and after.products.all_changes(before.products, (_, _, _) => false)
    and after.collection == before.collection
  kept_catalog =
    tx.keeps_rule("only the master changes the catalog", is_by_master(tx) or same_catalog)
  proved require kept_catalog
}

fn apprentice_rules(before: State, after: State, edit tx: Tx) {
  State { usual_limit, apprentices, own_targets, .. } = after

  same_limits = usual_limit == before.usual_limit
    and apprentices.all_changes(
      before.apprentices,
      (_, was, now) => was?.own_limit == now?.own_limit,
    )
  kept_limits = tx.keeps_rule("only the master sets bench limits", is_by_master(tx) or same_limits)
  proved require kept_limits

  same_enrollment =
    apprentices.all_changes(before.apprentices, (_, was, now) => rules.keeps_enrollment(was, now))
  same_targets = own_targets.all_changes(before.own_targets, (_, _, _) => false)
  kept_training = tx.keeps_rule(
    "only the master enrolls apprentices and sets their numbers",
    is_by_master(tx) or (same_enrollment and same_targets),
  )
  proved require kept_training

  as_accounts_say = apprentices.all_changes(before.apprentices, (id, was, now) => {
    rules.is_invited_as_account_says(was, now, tx.members.get(id))
  })

  kept_invitations =
    tx.keeps_rule("an apprentice is invited until they've chosen a password", as_accounts_say)
  proved require kept_invitations
}

fn order_term_rules(before: State, after: State, edit tx: Tx) {
  same_terms = each_order(before, after, tx, change => change.keeps_terms())
  kept_terms = tx.keeps_rule("an order keeps its terms, and is never deleted", same_terms)
  proved require kept_terms

  as_listed = each_order(before, after, tx, change => change.is_placed_as_listed(before))
  kept_as_listed =
    tx.keeps_rule("an order is its sender's, for a product as it's listed", as_listed)
  proved require kept_as_listed

  as_asked = each_order(before, after, tx, change => change.is_made_as_asked(after))
  kept_as_asked = tx.keeps_rule(
    "a request becomes at most one order, on its terms and for whoever asked",
    as_asked,
  )
  proved require kept_as_asked

  next_in_book = each_order(before, after, tx, change => change.is_next_in_the_book(before))
  kept_next_in_book = tx.keeps_rule("a new order has the next number, and the time", next_in_book)
  proved require kept_next_in_book
}

fn stage_rules(before: State, after: State, edit tx: Tx) {
  own_work = each_order(before, after, tx, change => change.is_own_work())
  kept_own_work = tx.keeps_rule("only its apprentice begins or finishes a piece", own_work)
  proved require kept_own_work

  fair_verdict = each_order(before, after, tx, change => change.is_fair_verdict())
  kept_fair_verdict =
    tx.keeps_rule("only the master passes or sends back a finished piece", fair_verdict)
  proved require kept_fair_verdict

  not_own_pass = each_order(before, after, tx, change => change.is_inspected_by_another())
  kept_not_own_pass = tx.keeps_rule("nobody passes a piece that they made", not_own_pass)
  proved require kept_not_own_pass

  passed_first = each_order(before, after, tx, change => change.leaves_only_once_passed())
  kept_passed_first = tx.keeps_rule("the master hands over only what has passed", passed_first)
  proved require kept_passed_first

  still_passed = each_order(before, after, tx, change => change.keeps_a_pass())
  kept_still_passed = tx.keeps_rule("passed practice is never taken away", still_passed)
  proved require kept_still_passed

  canceled_in_time = each_order(before, after, tx, change => change.cancels_in_time())
  kept_canceled_in_time = tx.keeps_rule(
    "only the master, or its customer before it's begun, cancels an order",
    canceled_in_time,
  )
  proved require kept_canceled_in_time

  only_forward = each_order(before, after, tx, change => change.moves_forward())
  kept_only_forward = tx.keeps_rule("a piece only moves forward, and stays canceled", only_forward)
  proved require kept_only_forward
}

fn assignment_rules(before: State, after: State, edit tx: Tx) {
  moved_by_master = each_order(before, after, tx, change => change.moves_only_by_master())
  kept_moved_by_master = tx.keeps_rule("only the master reassigns a piece", moved_by_master)
  proved require kept_moved_by_master

  moved_unfinished = each_order(before, after, tx, change => change.moves_only_unfinished())
  kept_moved_unfinished =
    tx.keeps_rule("only a piece that's still to be made is reassigned, as it is", moved_unfinished)
  proved require kept_moved_unfinished

  to_the_best = each_order(before, after, tx, change => change.goes_to_the_best(before))
  kept_the_best = tx.keeps_rule("an order goes to the apprentice who gains the most", to_the_best)
  proved require kept_the_best

  // This one isn't proved. Stet keeps the accounts, and a proof can't follow what it does to them.
  to_no_invitee = each_order(before, after, tx, change => change.goes_to_no_invitee(tx.members))
  tx.guard_rule("no order is given to someone who hasn't chosen a password", to_no_invitee)

  finisher_credited = each_order(before, after, tx, change => change.credits_the_finisher())
  kept_finisher_credited =
    tx.keeps_rule("a piece counts for the apprentice who finished it", finisher_credited)
  proved require kept_finisher_credited
}

fn history_rules(before: State, after: State, edit tx: Tx) {
  step_recorded = each_order(before, after, tx, change => change.is_recorded())
  kept_step_recorded =
    tx.keeps_rule("each step is added to the history, and nothing else is", step_recorded)
  proved require kept_step_recorded
}

fn request_rules(before: State, after: State, edit tx: Tx) {
  same_terms = each_request(before, after, tx, change => change.keeps_terms())
  kept_terms = tx.keeps_rule("a request keeps its terms, and is never deleted", same_terms)
  proved require kept_terms

  as_listed = each_request(before, after, tx, change => change.is_asked_as_listed(before))
  kept_as_listed =
    tx.keeps_rule("a request is its sender's, for a product as it's listed", as_listed)
  proved require kept_as_listed

  stays_ended = each_request(before, after, tx, change => change.ends_only_once())
  kept_stays_ended = tx.keeps_rule("an ended request never comes back", stays_ended)
  proved require kept_stays_ended

  own_withdrawal = each_request(before, after, tx, change => change.is_withdrawn_by_its_owner())
  kept_own_withdrawal = tx.keeps_rule("only whoever asked withdraws a request", own_withdrawal)
  proved require kept_own_withdrawal

  ended_for_cause = each_request(before, after, tx, change => change.is_ended_for_cause(after))
  kept_ended_for_cause =
    tx.keeps_rule("only the master declines a request, and for a reason", ended_for_cause)
  proved require kept_ended_for_cause
}

fn serving_rules(before: State, after: State, edit tx: Tx) {
  has_its_order = each_request(before, after, tx, change => change.is_served_by_an_order(after))
  kept_has_its_order = tx.keeps_rule("a request that's served has its order", has_its_order)
  proved require kept_has_its_order

  // waiting_list.stet proves the turns, one request at a time.
  in_turn = rules.serves_in_turn(before, after)
  tx.guard_rule("requests are served in turn, as soon as someone can take them", in_turn)
}

// ## Reading and saving rows

pub fn State.products_with(self, skill_id: Str) -> List<Product> {
  claim result.is_empty()
    == (every (_, product) in @products.entries() { not product.skills.has(skill_id) })

  @products.all().values().filter(product => product.skills.has(skill_id))
}

// The names are in the order of the master's list, and leave out any skill that has been removed.
pub fn State.skill_names(self, ids: [Text]) -> List<Text> {
  ids.sorted().filter_map(id => @skills.get(id).map(skill => Text(skill.name)))
}

// The ids of everyone who is or has been an apprentice, with the earliest enrolled first.
pub fn State.enrolled(self) -> List<Text> {
  claim every id: Text { result.has(id) == (@apprentices.row(id) is not none) }

  @apprentices.all()
    .to_list()
    .sorted_by(((_, apprentice)) => apprentice.enrolled_at)
    .map(it => copy it.0)
}

// The ids of the apprentices who are taking orders, in the same order.
pub fn State.taking_orders(self, without: Text? = none) -> List<Text> {
  claim every id: Text {
    result.has(id) == (without != id and brief.takes_orders(self, id))
  }

  @enrolled().filter(id => without != id and @apprentices.get(id)?.takes_orders() == true)
}

// The request has to be there. Only the functions listed in main.stet may call this.
pub fn State.open_request(self, id: Str) -> Asked {
  claim @requests.row(id)?.owner == result.customer_id and brief.request(self, id) == result.request

  stored = @requests.get(id) else panic("the id came from the table")
  Asked {
    customer_id: stored.owner,
    request: stored.read(private_rows.read_as(stored.owner))
      else panic("the reader is its owner's"),
  }
}

// Every request is saved through this. If its customer should be mailed, call
// `waiting_list.settle`.
pub fn State.save_request(edit self, id: Text, customer_id: Text, request: Request) {
  claim identical(self, State { ..old self, requests: @requests })
  claim @requests.differs_only_at(old @requests, id)
  claim @requests.row(id)?.owner == customer_id
    and identical(brief.request(self, id), some(request))

  @requests.put(id, Private(customer_id, request))
}

// The ids of the requests that are waiting, with the oldest first.
pub fn State.waiting_ids(self) -> List<Text> {
  claim every id: Text { result.has(id) == brief.is_waiting(self, id) }
  claim every j in 0..result.size {
    every i in 0..j { result[i] < result[j] }
  }

  @requests.all_with_key(it => it.is_waiting, true).keys()
}

// Where a waiting request stands among those for the same product, from 1.
pub fn State.place_in_line(self, id: Text, product_id: Text) -> Int {
  @requests.all_with_key(it => it.waiting_for, product_id).through(id).count()
}

pub fn State.own_targets_of(self, reader: Reader) -> OwnTargets {
  stored = @own_targets.get(reader.owner) else return OwnTargets {}
  stored.read(reader) else panic("targets are saved under their owner's id")
}

// All that makes up the record of the apprentice whom `reader` is for.
pub fn State.trainee(self, reader: Reader) -> Trainee {
  claim result.id == reader.owner
  claim every skill_id: Text {
    result.targets.get(skill_id) == brief.target(self, reader.owner, skill_id)
  }

  claim brief.is_true_record(self, result)

  own = @own_targets_of(reader)
  targets = Map.of(
    @skills.all().to_list(),
    ((id, skill)) => (copy id, own.by_skill.get(id) else skill.target),
  )
  rows = @rows_of(reader.owner)
  orders: List<Order> = rows.filter_map(((_, stored)) => stored.read(reader))
  proof brief.records_add_up(self, reader, rows, orders)
  own_limit = @apprentices.get(reader.owner)?.own_limit
  limit = if own_limit is none { @usual_limit } else { own_limit }
  Trainee { id: reader.owner, targets, orders, limit }
}

fn State.rows_of(self, apprentice_id: Str) -> List<(Text, Private<Order>)> {
  spec theirs = brief.rows_of(self, apprentice_id)
  claim is_permutation(result, theirs)

  rows = @orders.all_with_key(it => it.apprentice, apprentice_id).to_list()

  // Each list has the other's rows, and has none of them twice.
  prove every (id, stored) in rows {
    identical(@orders.row(id), some(stored)) and stored.owner == apprentice_id
  }

  prove rows.all_distinct(row => row.0)
  prove theirs.all_distinct(row => row.0)
  prove every row in rows { theirs.has(row) }
  prove every row in theirs { rows.has(row) }
  rows
}
