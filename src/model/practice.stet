// An apprentice's skill record. It's worked out from their orders each time, so there's no saved
// count that could drift from them.
import ./catalog { Limit, Times }
import ./order { Order }

// `targets` has their practice number for each skill, by its id.
pub data Trainee { id: Text, targets: Map<Text, Times>, orders: List<Order>, limit: Limit? = none }

// One line of a record.
pub data Tally { target: Times, passed: Size, assigned: Size }

// How many more pieces they need to be given.
pub fn Tally.needed(self) -> Int { max(0, @target - @passed - @assigned) }

// The brief's definition, which the code below is proved against. All work
// counts, whether it has passed or is only assigned, unless it was canceled.
pub spec fn Trainee.shortfall(self, skill_id: Text) -> Int {
  given = @orders.count(order => order.skills.has(skill_id) and order.stage is not :canceled)
  max(0, (@targets.get(skill_id) else 0) - given)
}

pub spec fn Trainee.unpassed_pieces(self) -> Int {
  @orders.count(order => order.stage is not (:passed | :collected | :canceled))
}

pub fn Trainee.tally(self, skill_id: Text) -> Tally {
  claim result.needed() == @shortfall(skill_id)

  // Nothing shows as passed that the master hasn't passed.
  claim result.passed
    == @orders.count(order => order.skills.has(skill_id) and order.stage is :passed | :collected)

  Tally {
    target: @targets.get(skill_id) else 0,
    passed: @orders.count(order => order.skills.has(skill_id) and order.stage.has_passed()),
    assigned: @orders.count(order => order.skills.has(skill_id) and order.stage.is_open()),
  }
}

pub fn Trainee.queue(self) -> Size {
  claim result == @unpassed_pieces()

  @orders.count(order => order.stage.is_open())
}

// A record, added up, so that many pieces can be matched without reading the orders again. `needs`
// has how many more pieces they need to be given for each skill, by its id.
pub data Bench { id: Text, needs: Map<Text, Int>, queue: Int, limit: Limit? }

pub fn Trainee.bench(self) -> Bench {
  claim result.id == @id and result.queue == @unpassed_pieces() and result.limit == @limit
  claim every skill_id: Text { result.needed(skill_id) == @shortfall(skill_id) }

  needs = Map.of(@targets.keys(), skill_id => (copy skill_id, @tally(skill_id).needed()))
  Bench { id: @id, needs, queue: @queue(), limit: @limit }
}

pub fn Bench.needed(self, skill_id: Text) -> Int { @needs.get(skill_id) else 0 }

// How many of these skills are unmet.
pub fn Bench.gain(self, skills: [Text]) -> Size { skills.count(skill_id => @needed(skill_id) > 0) }

pub fn Bench.has_room(self) -> Bool { @queue < (@limit else return true) }

pub fn Bench.can_take(self, skills: [Text]) -> Bool { @has_room() and @gain(skills) > 0 }

// The bench as it is once it has been given a piece with these skills.
pub fn Bench.with_piece(self, skills: [Text]) -> Bench {
  claim result.is_after_piece(self, skills)

  var needs = copy @needs
  for skill_id, edit needed in needs {
    if skills.has(skill_id) { needed = max(0, needed - 1) }
  }

  Bench { id: @id, needs, queue: @queue + 1, limit: @limit }
}

pub spec fn Bench.is_after_piece(self, was: Bench, skills: [Text]) -> Bool {
  @id == was.id and @limit == was.limit and @queue == was.queue + 1 and every skill_id: Text {
    @needed(skill_id)
      == if skills.has(skill_id) { max(0, was.needed(skill_id) - 1) } else { was.needed(skill_id) }
  }
}
