// Compares the whole server with a plain model, which keeps running counts where the server counts
// orders. The proofs start from the saved rows, so this covers how the master's changes reach those
// rows, that what's allowed is accepted, and who wins a full tie.
import calls { Edit, Seen }
import random
import test_tabs { css }
import server/scenarios { TestClient, wait }
import ./apprentices
import ./helpers/accounts { invited, Invitee, send_invitation, signed_in }
import ./helpers/cast {
  add_skill, ask, assemble, change_product, set_own_limit, set_own_target, set_usual_limit,
  step_call,
}
import ./main { play }
import ./model/catalog { Limit, SkillIds, Times }
import ./people
import ./pieces { Cancellations }
import ./products
import ./records
import ./roles { Role }
import ./shop { Offer }
import ./skills { SkillDetails }
import ./stories
import ./workshop

// Which product, skill, open piece or request. It wraps round if there are fewer.
type Pick = Int where 0 <= it <= 2
type Who = Int where 0 <= it <= 3
type Target = Int where 0 <= it <= 4

type SmallLimit = Int where 1 <= it <= 3

type Move =
  | place(Pick)
  | ask(Pick)
  | shop_as(Who, Pick)
  | withdraw(Pick)
  | pass(Pick)
  | cancel(Pick)
  | reassign(Pick)
  | toggle_away(Who)
  | toggle_disabled(Who)
  | disable_and_cancel(Who)
  | set_role(Who, Role)
  | invite_mia_again(Role)
  | mia_accepts
  | set_own_target(who: Who, skill: Pick, target: Target?)
  | set_usual_target(Pick, Target)
  | set_own_limit(Who, SmallLimit?)
  | set_usual_limit(SmallLimit?)
  | replace_skill(Pick)
  | toggle_exercise(product: Pick, skill: Pick)
  | toggle_listed(Pick)

type Moves = List<Move> where it.size <= 25

data Learner {
  id: Text,
  name: Text,
  client: TestClient?,            // none until they've chosen a password
  given: Map<Text, Int> = Map(),  // by skill id
  own_targets: Map<Text, Times> = Map(),
  own_limit: Int? = none,
  role: Role = :apprentice,
  is_disabled: Bool = false,
  is_away: Bool = false,
  ordered: Int = 0,  // for themselves, including requests
  ready: Int = 0,    // how many of those have passed
}

fn Learner.is_here(self) -> Bool { @role is :apprentice and not @is_disabled }

fn Learner.takes_orders(self) -> Bool { @is_here() and not @is_away and @client is not none }

data Lesson { id: Text, details: SkillDetails }
data Ware { offer: Offer, skills: List<Text>, is_listed: Bool = true }

// `owner` is the learner that it's for, or none if it's the workshop's.
data Job { id: Text, skills: List<Text>, maker: Int, owner: Int? }
data Wish { id: Text, product_id: Text, skills: List<Text>, words: Text, owner: Int?, asker: Int? }

// The learners are in the order that they were enrolled. `jobs` are the open pieces, and
// `line` is the waiting list.
data Model {
  master: TestClient,
  learners: List<Learner>,
  lessons: List<Lesson>,
  wares: List<Ware>,
  jobs: List<Job> = [],
  line: List<Wish> = [],
  order_count: Int = 0,
  request_count: Int = 0,
  usual_limit: Int? = none,
  mias_link: Invitee?,  // none once it has been used or has ended
}

const mia = 2

// Emre's account is the oldest, but he is enrolled last. Mia hasn't accepted her invitation.
fn open_workshop() -> Model {
  (emre, emre_id) = invited("emre")
  cast = assemble()
  invitee = send_invitation(cast.master, "mia", :apprentice)
  cast.master.send(Server.people.set_role(emre_id, :apprentice))
  offers = cast.master.send(Server.shop.front()).on_offer
  Model {
    master: cast.master,
    learners: [
      Learner { id: cast.lena_id, name: "lena", client: cast.lena },
      Learner { id: cast.jonas_id, name: "jonas", client: cast.jonas },
      Learner { id: invitee.id, name: "mia", client: none },
      Learner { id: emre_id, name: "emre", client: emre },
    ],
    mias_link: invitee,
    lessons: [
      Lesson { id: cast.sawing, details: SkillDetails { name: "Sawing", target: 2 } },
      Lesson { id: cast.gluing, details: SkillDetails { name: "Gluing", target: 1 } },
      Lesson {
        id: add_skill(cast.master, "Planing", 3),
        details: SkillDetails { name: "Planing", target: 3 },
      },
    ],
    wares: [
      Ware { offer: offers[0], skills: [copy cast.sawing, copy cast.gluing] },
      Ware { offer: offers[1], skills: [copy cast.gluing] },
    ],
  }
}

// ## The rules

fn Model.queue(self, who: Int) -> Int { @jobs.count(job => job.maker == who) }

fn Model.has_room(self, who: Int) -> Bool {
  @queue(who) < (@learners[who].own_limit else @usual_limit else return true)
}

fn Model.still_needs(self, who: Int, lesson: Lesson) -> Int {
  Learner { own_targets, given, .. } = @learners[who]
  max(0, (own_targets.get(lesson.id) else lesson.details.target) - (given.get(lesson.id) else 0))
}

fn Model.gain(self, who: Int, skills: [Text]) -> Int {
  @lessons.count(lesson => skills.has(lesson.id) and @still_needs(who, lesson) > 0)
}

fn Model.taking_orders(self) -> List<Int> {
  List.filled_by(@learners.size, who => who).filter(who => @learners[who].takes_orders())
}

fn Model.best(self, among: [Int], skills: [Text]) -> Int? {
  among.min_by(who => (-@gain(who, skills), @queue(who), who))
}

fn Model.best_who_can_take(self, skills: [Text]) -> Int? {
  @best(@taking_orders().filter(who => @has_room(who) and @gain(who, skills) > 0), skills)
}

// Who'd get an order for this, or none if it isn't on offer.
fn Model.taker(self, ware: Ware) -> Int? {
  if ware.is_listed { @best_who_can_take(ware.skills) } else { none }
}

// Who'd get this piece if it were reassigned.
fn Model.successor(self, job: Job) -> Int? {
  others = @taking_orders().filter(who => who != job.maker)
  with_room = others.filter(who => @has_room(who))
  @best(if with_room.is_empty() { others } else { with_room }, job.skills)
}

fn Model.count(edit self, job: Job, change: Int) {
  for skill_id in job.skills {
    @learners[job.maker].given.get_or_insert(skill_id, 0) += change
  }
}

fn Model.give(edit self, job: Job) {
  @count(job, 1)
  @jobs.push(job)
  @order_count += 1
}

// Serves the oldest request that someone can take, and says which that was. The job has no id yet.
fn Model.serve_oldest(edit self) -> Wish? {
  wish = @line.remove(try @line.find_where(it => @best_who_can_take(it.skills) is not none))
  @give(Job {
    id: "",
    skills: wish.skills,
    maker: try @best_who_can_take(wish.skills),
    owner: wish.owner,
  })

  wish
}

fn Model.takes_requests(self, ware: Ware) -> Bool {
  var supposed = Model { ..self, usual_limit: none }
  for edit learner in supposed.learners { learner.own_limit = none }
  while supposed.serve_oldest() is not none {}
  @taker(ware) is none and supposed.taker(ware) is not none
}

// ## Moves, which are made in both the model and the server

fn Model.apply(edit self, move: Move) {
  match move {
    :place(product) => @place(product % 2)
    :ask(product) => @ask(product % 2)
    :shop_as(who, product) => @shop_as(who, product % 2)
    :withdraw(pick) => if not @line.is_empty() { @withdraw(pick % @line.size) }
    :pass(pick) => if not @jobs.is_empty() { @pass(pick % @jobs.size) }
    :cancel(pick) => if not @jobs.is_empty() { @cancel(pick % @jobs.size) }
    :reassign(pick) => if not @jobs.is_empty() { @reassign(pick % @jobs.size) }
    :toggle_away(who) => @toggle_away(who)
    :toggle_disabled(who) => @toggle_disabled(who)
    :disable_and_cancel(who) => @disable_and_cancel(who)
    :set_role(who, role) => @set_role(who, role)
    :invite_mia_again(role) => @invite_mia_again(role)
    :mia_accepts => if @mias_link.take() is some(link) { @learners[mia].client = link.accept() }
    :set_own_target(who, skill, target) => @set_own_target(who, copy @lessons[skill].id, target)
    :set_usual_target(skill, target) => @set_usual_target(skill, target)
    :set_own_limit(who, limit) => {
      @learners[who].own_limit = limit
      set_own_limit(@master, @learners[who].id, limit.map(it => Limit(it)))
    }
    :set_usual_limit(limit) => {
      @usual_limit = limit
      set_usual_limit(@master, limit.map(it => Limit(it)))
    }
    :replace_skill(skill) => @replace_skill(skill)
    :toggle_exercise(product, skill) => @toggle_exercise(product % 2, copy @lessons[skill].id)
    :toggle_listed(product) => {
      edit ware = @wares[product % 2]
      ware.is_listed = not ware.is_listed
      change_product(@master, ware.offer.id, it => { it.is_listed = ware.is_listed })
    }
  }

  @line.retain(wish => @wares.any(ware => ware.offer.id == wish.product_id and ware.is_listed))
  while @serve_oldest() is some(wish) {
    ticket = copy @master.send(Server.workshop.order_book())[@order_count - 1]
    expect ticket.number == @order_count and ticket.wishes == wish.words
    @jobs[@jobs.size - 1].id = ticket.id
  }
}

// A learner's, or else the first master's.
fn Model.client(self, who: Int?) -> TestClient {
  copy @learners[who else return copy @master].client else panic("they haven't accepted")
}

// Whose it is if they order now.
fn Model.owner(self, who: Int?) -> Int? {
  if @learners[try who].role is :master { none } else { who }
}

// They order it or ask for it, if they can sign in and are within a customer's limits.
fn Model.shop_as(edit self, who: Who, product: Int) {
  Learner { client, is_disabled, ordered, .. } = copy @learners[who]
  pending = @jobs.count(job => job.owner == who) + @line.count(wish => wish.owner == who)
  if client is none or is_disabled or pending >= 5 or ordered >= 15 { return }
  if @owner(who) == who { @learners[who].ordered += 1 }
  if @taker(@wares[product]) is none { @ask(product, who) } else { @place(product, who) }
}

// Whoever asked for the workshop may have left since, so the master declines those.
fn Model.withdraw(edit self, at: Int) {
  wish = @line.remove(at)
  if wish.asker == wish.owner {
    @client(wish.asker).send(Server.shop.withdraw(wish.id))
  } else {
    @master.send(Server.workshop.decline(wish.id, "A reason."))
  }
}

fn Model.ask(edit self, product: Int, who: Int? = none) {
  ware = copy @wares[product]
  words: Text = "Request {@request_count}"
  asking = Server.shop.ask(Seen.of(ware.offer), words)
  if @takes_requests(ware) {
    @line.push(Wish {
      id: @client(who).send(asking),
      product_id: ware.offer.id,
      skills: ware.skills,
      words,
      owner: @owner(who),
      asker: who,
    })

    @request_count += 1
  } else {
    expect @client(who).send(asking) fails e and e.kind is :invalid
  }
}

fn Model.place(edit self, product: Int, who: Int? = none) {
  ware = copy @wares[product]
  placing = Server.shop.place(Seen.of(ware.offer), "")
  maker = @taker(ware) else {
    expect @client(who).send(placing) fails e and e.message.contains("no longer on offer")
    return
  }

  @give(Job { id: @client(who).send(placing), skills: ware.skills, maker, owner: @owner(who) })
}

fn Model.step(self, user: TestClient, id: Str, step: order.Step) {
  user.send(step_call(@master, id, step, "A remark."))
}

fn Model.pass(edit self, at: Int) {
  if not @learners[@jobs[at].maker].is_here() { return }
  maker = copy @learners[@jobs[at].maker].client else panic("only those who've accepted get work")
  job = @jobs.remove(at)
  if job.owner is some(who) { @learners[who].ready += 1 }
  @step(maker, job.id, :finish)
  @step(@master, job.id, :pass)
}

fn Model.cancel(edit self, at: Int) {
  job = @jobs.remove(at)
  @count(job, -1)
  @step(@master, job.id, :cancel)
}

fn Model.reassign(edit self, at: Int) {
  job = copy @jobs[at]
  maker = @successor(job) else {
    expect @step(@master, job.id, :reassign) fails e and e.message.contains("No other apprentice")
    return
  }

  @count(job, -1)
  @count(Job { ..job, maker }, 1)
  @jobs[at].maker = maker
  @step(@master, job.id, :reassign)
}

fn Model.toggle_away(edit self, who: Who) {
  edit learner = @learners[who]
  toggling = Server.apprentices.set_away(learner.id, not learner.is_away)
  if learner.is_here() {
    @master.send(toggling)
    learner.is_away = not learner.is_away
  } else {
    expect @master.send(toggling) fails e and e.message.contains("They've left")
  }
}

// Someone who leaves and comes back is no longer away.
fn Model.toggle_disabled(edit self, who: Who) {
  edit learner = @learners[who]
  learner.is_disabled = not learner.is_disabled
  learner.is_away = false
  @master.send(Server.people.set_disabled(learner.id, learner.is_disabled))
  if not learner.is_disabled and learner.client is not none {
    learner.client = signed_in(learner.name)
  }

  @line.retain(wish => wish.owner != who)
  if who == mia { @mias_link = none }
}

fn Model.disable_and_cancel(edit self, who: Who) {
  theirs = @jobs.filter(job => job.owner == who)
  for job in theirs { @count(job, -1) }
  @jobs.retain(job => job.owner != who)
  @line.retain(wish => wish.owner != who)
  if who == mia { @mias_link = none }

  edit learner = @learners[who]
  learner.is_disabled = true
  learner.is_away = false
  expect @master.send(Server.people.disable_and_cancel(learner.id, "A reason."))
    == Cancellations { canceled: theirs.size, passed: learner.ready }
}

fn Model.set_role(edit self, who: Who, role: Role) {
  edit learner = @learners[who]
  learner.role = role
  if role is not :apprentice { learner.is_away = false }
  @master.send(Server.people.set_role(learner.id, role))
}

fn Model.invite_mia_again(edit self, role: Role) {
  edit learner = @learners[mia]
  if learner.is_disabled or learner.client is not none { return }
  learner.role = role
  if role is not :apprentice { learner.is_away = false }
  @mias_link = send_invitation(@master, "mia", role)
}

fn Model.set_own_target(edit self, who: Who, skill_id: Str, target: Target?) {
  edit learner = @learners[who]
  change = Edit<Times?>.of(learner.own_targets.get(skill_id), target.map(it => Times(it)))
  _ = @master.send(Server.apprentices.set_target(learner.id, skill_id, change))
  _ = learner.own_targets.swap_remove(skill_id)
  if target is some(times) { learner.own_targets[skill_id] = times }
}

fn Model.set_usual_target(edit self, skill: Pick, target: Target) {
  edit lesson = @lessons[skill]
  details = SkillDetails { ..lesson.details, target }
  lesson.details = @master.send(Server.skills.update(lesson.id, Edit.of(lesson.details, details)))
}

// Removes a skill, and adds one with the same name, which nobody has practiced.
fn Model.replace_skill(edit self, skill: Pick) {
  Lesson { id, details } = copy @lessons[skill]
  for product in 0..2 {
    if @wares[product].skills.has(id) { @toggle_exercise(product, id) }
  }

  removing = Server.skills.remove(id, Seen.of(details))
  if @wares.any(ware => ware.skills.has(id)) {
    expect @master.send(removing) fails e and e.message.contains("exercises this skill")
    return
  }

  @master.send(removing)
  _ = @lessons.remove(skill)
  @lessons.push(Lesson { id: add_skill(@master, details.name, details.target), details })
}

// A product keeps its last skill.
fn Model.toggle_exercise(edit self, product: Int, skill_id: Str) {
  edit ware = @wares[product]
  var toggled = ware.skills.filter(id => id != skill_id)
  if not ware.skills.has(skill_id) { toggled.push(skill_id) }
  skills = SkillIds.of(toggled) else return
  change_product(@master, ware.offer.id, it => { it.skills = copy skills })
  ware.skills = skills
}

// ## Comparing

fn Model.expect_server_agrees(self) {
  on_offer = @wares.filter(ware => @taker(ware) is not none)
  front = @master.send(Server.shop.front())
  expect front.on_offer == on_offer.map(ware => copy ware.offer)
  expect front.taking_requests
    == @wares.filter(ware => @takes_requests(ware)).map(ware => copy ware.offer)
  expect @master.send(Server.workshop.waiting()).map(it => (copy it.id, it.is_needed))
    == @line.map(wish => (copy wish.id, @taking_orders().any(who => @gain(who, wish.skills) > 0)))

  in_progress = @master.send(Server.workshop.board()).filter(it => it.stage is not :passed)
  expect in_progress.map(it => "{it.id} {it.apprentice}")
    == @jobs.map(job => "{job.id} {@learners[job.maker].name}")

  for job in @jobs {
    expect @master.send(Server.workshop.successor(job.id)).name
      == @successor(job).map(who => copy @learners[who].name)
  }

  for i, listed in @master.send(Server.products.list()) {
    expect (listed.availability is :on_offer) == (@taker(@wares[i]) is not none)
    expect (listed.availability is :takes_requests) == @takes_requests(@wares[i])
    expect listed.waiting == @line.count(wish => wish.product_id == listed.id)
    proposed = @taker(Ware { ..@wares[i], is_listed: true })
    expect listed.proposal?.apprentice == proposed.map(who => copy @learners[who].name)
  }

  everyone = @master.send(Server.records.everyone())
  expect everyone.map(record => copy record.id) == @learners.map(learner => copy learner.id)
  for who, record in everyone {
    learner = @learners[who]
    expect (record.presence is :left, record.presence is :away)
      == (not learner.is_here(), learner.is_away)
    expect record.queue == @queue(who)
    expect record.lines.map(line => (line.passed + line.assigned, line.needed))
      == @lessons.map(lesson => (learner.given.get(lesson.id) else 0, @still_needs(who, lesson)))
  }
}

fn compare(moves: [Move]) {
  play(() => {
    var model = open_workshop()
    for move in moves {
      model.apply(move)
      model.expect_server_agrees()
    }
  })
}

test "offers, queues and records match a plain model" (moves: Moves) with scenarios {
  set_time_limit(3m)
  compare(moves)
}

test "a reassigned piece goes to whoever gains more, even if another's queue is shorter"
    with scenarios {
  // Lena and Emre each get a stool, and then Emre needs both of its skills, and Jonas only one.
  compare([
    :set_own_target(1, 0, 0),
    :set_own_target(3, 1, 4),
    :place(0),
    :place(0),
    :reassign(0),
  ])
}

// Generated lists are short, and seldom have enough orders for a reassignment to have a real
// choice.
test "they still match it in a busy workshop" with scenarios {
  set_time_limit(3m)
  var rng = random.new(each(1, 2, 3, 4, 5, 6))
  compare(List.filled_by(120, _ => busy_move(edit rng)))
}

// The benches start out short and the numbers high, so that there's usually a waiting list.
test "they still match it with a waiting list" with scenarios {
  set_time_limit(3m)
  var rng = random.new(each(0..8))
  moves = List.filled_by(120, _ => match rng.below(10) {
    0..=3 => Move.ask(Pick(rng.below(3)))
    4 => :cancel(Pick(rng.below(3)))
    else => busy_move(edit rng)
  })

  play(() => {
    var model = open_workshop(), served = 0
    for move in [
      Move.set_usual_target(0, 4), :set_usual_target(1, 4), :set_usual_limit(1), :place(0),
      :place(1), :place(0),
    ] + moves {
      orders_before = model.order_count
      model.apply(move)
      model.expect_server_agrees()
      if move is not :place(_) { served += model.order_count - orders_before }
    }

    expect served > 0
  })
}

test "they still match it when people order for themselves, and are disabled with their orders"
    with scenarios {
  set_time_limit(3m)
  var rng = random.new(each(0..6))
  play(() => {
    var model = open_workshop(), canceled = 0
    for move in [Move.set_usual_target(0, 4), :set_usual_target(1, 4), :set_usual_limit(2)] {
      model.apply(move)
    }

    for _ in 0..120 {
      who = Who(rng.below(4))
      move = match rng.below(10) {
        0..=6 if model.learners[who].is_disabled => Move.toggle_disabled(who)
        0..=5 => :shop_as(who, Pick(rng.below(3)))
        7 => :disable_and_cancel(who)
        else => busy_move(edit rng)
      }

      if move is :disable_and_cancel(_) { canceled += model.jobs.count(job => job.owner == who) }
      model.apply(move)
      model.expect_server_agrees()
    }

    expect canceled > 0
  })
}

test "a piece goes to whoever the master was shown, or stays put, whatever happens meanwhile"
    with scenarios, test_tabs {
  set_time_limit(3m)
  var rng = random.new(each(0..30))
  moves = List.filled_by(3, _ => busy_move(edit rng))
  play(() => {
    var model = open_workshop()
    model.place(0)
    job = copy model.jobs[0]
    tab = model.master.open_tab("/pieces/{job.id}")
    tab.click("Reassign: Stool no. 1")
    expect tab.has_text(css("dialog"), "It will go to jonas")
    tab.set_network(:late_request(10s))
    tab.click("Reassign")
    for move in moves { model.apply(move) }

    before = model.master.send(Server.stories.one(job.id))
    is_still_so = before.history.is_empty() and model.successor(job) == 1
    wait(30s)
    after = model.master.send(Server.stories.one(job.id))
    if is_still_so { expect after.ticket.apprentice == "jonas" } else { expect after == before }
  })
}

fn busy_move(edit rng: random.Rng) -> Move {
  (first, second, target) = (Pick(rng.below(3)), Pick(rng.below(3)), Target(rng.below(5)))
  (who, role) = (Who(rng.below(4)), if target < 2 { Role.all[second] } else { Role.apprentice })
  limit = SmallLimit.of(target)
  match rng.below(33) {
    0..=6 => :place(first)
    7..=10 => :reassign(first)
    11 | 12 => :pass(first)
    13 => :cancel(first)
    14 => :toggle_away(who)
    15 => :toggle_disabled(who)
    16 => :set_role(who, role)
    17 => :set_own_target(who, second, if target > 0 { target } else { none })
    18 => :set_usual_target(first, target)
    19 => :replace_skill(first)
    20 => :toggle_listed(first)
    21 => :invite_mia_again(role)
    22 => :mia_accepts
    23 | 24 => :set_own_limit(who, limit)
    25 | 26 => :set_usual_limit(limit)
    27 => :ask(first)
    28 => :withdraw(first)
    else => :toggle_exercise(first, second)
  }
}
