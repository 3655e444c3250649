// Compares the whole server with a plain model, which keeps running counts where the server counts
// orders. That covers what the proofs take for granted: gathering each apprentice's orders and
// numbers, and knowing who is present.
import calls { Edit }
import server/scenarios
import ./apprentices
import ./cast { assemble, Cast, order }
import ./main { play }
import ./model/catalog { Times }
import ./records

type Which = Int where 0 <= it <= 1
type Target = Int where 0 <= it <= 4

type Move =
  | order_stool
  | order_box
  | pass_oldest
  | cancel_newest
  | reassign_newest
  | toggle_away(Which)
  | set_sawing(Which, Target)

type Moves = List<Move> where it.size <= 25

data Learner { sawn: Int = 0, glued: Int = 0, own_sawing: Target? = none, is_away: Bool = false }
data Job { id: Text, is_stool: Bool, maker: Which }

// Lena is the first learner. `jobs` are the open pieces.
data Model { learners: List<Learner> = [Learner {}, Learner {}], jobs: List<Job> = [] }

fn Model.queue(self, who: Which) -> Int { @jobs.count(job => job.maker == who) }

// It's -1 for someone who is away.
fn Model.gain(self, who: Which, is_stool: Bool) -> Int {
  learner = @learners[who]
  if learner.is_away { return -1 }
  [is_stool and learner.sawn < (learner.own_sawing else 2), learner.glued < 1].count(it => it)
}

fn Model.offers(self, is_stool: Bool) -> Bool { @gain(0, is_stool) > 0 or @gain(1, is_stool) > 0 }

fn Model.count(edit self, job: Job, change: Int) {
  @learners[job.maker].glued += change
  if job.is_stool { @learners[job.maker].sawn += change }
}

fn Model.order(edit self, cast: Cast, is_stool: Bool) {
  if not @offers(is_stool) { return }
  (lenas, jonases) = (@gain(0, is_stool), @gain(1, is_stool))
  is_for_jonas = jonases > lenas or (jonases == lenas and @queue(1) < @queue(0))
  id = order(cast.master, if is_stool { "Stool" } else { "Box" })
  job = Job { id, is_stool, maker: if is_for_jonas { 1 } else { 0 } }
  @count(job, 1)
  @jobs.push(job)
}

// Makes a move in both the model and the server.
fn Model.apply(edit self, cast: Cast, move: Move) {
  ids = [copy cast.lena_id, copy cast.jonas_id]
  match move {
    :order_stool => @order(cast, is_stool: true)
    :order_box => @order(cast, is_stool: false)
    :pass_oldest => {
      if @jobs.is_empty() { return }
      job = @jobs.remove(0)
      cast.step(if job.maker == 0 { cast.lena } else { cast.jonas }, job.id, :finish)
      cast.step(cast.master, job.id, :pass)
    }
    :cancel_newest => {
      job = @jobs.pop() else return
      @count(job, -1)
      cast.step(cast.master, job.id, :cancel, "No wood.")
    }
    :reassign_newest => {
      job = copy (@jobs.last() else return)
      if @learners[1 - job.maker].is_away { return }
      moved = Job { ..job, maker: 1 - job.maker }
      @count(job, -1)
      @count(moved, 1)
      @jobs[@jobs.size - 1] = moved
      cast.step(cast.master, job.id, :reassign)
    }
    :toggle_away(who) => {
      @learners[who].is_away = not @learners[who].is_away
      cast.master.send(Server.apprentices.set_away(ids[who], @learners[who].is_away))
    }
    :set_sawing(who, target) => {
      change = Edit<Times?>.of(@learners[who].own_sawing, target)
      @learners[who].own_sawing = target
      _ = cast.master.send(Server.apprentices.set_target(ids[who], cast.sawing, change))
    }
  }
}

test "offers, queues and records match a plain model" (moves: Moves) with scenarios {
  set_time_limit(3m)
  play(() => {
    cast = assemble()
    var model = Model {}
    for move in moves {
      model.apply(cast, move)
      offered = cast.on_offer()
      expect (offered.has("Stool"), offered.has("Box")) == (model.offers(true), model.offers(false))
      for who, record in cast.master.send(Server.records.everyone()) {
        learner = model.learners[who]
        expect record.queue == model.queue(who)
        expect record.lines.map(line => line.passed + line.assigned)
          == [learner.sawn, learner.glued]
      }
    }
  })
}
