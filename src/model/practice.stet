// An apprentice's skill record. It's worked out from their orders each time, so there's no saved
// count that could drift from them.
import ./catalog { Times }
import ./order { Order }

// `targets` has their practice number for each skill, by its id.
pub data Trainee { id: Text, targets: Map<Text, Times>, orders: List<Order> }

// One line of a record.
pub data Tally { target: Times, passed: Size, assigned: Size }

// How many more pieces they need to be given.
pub fn Tally.needed(self) -> Int { max(0, @target - @passed - @assigned) }

// The brief's definition, which the code below and in matching.stet is proved against. All work
// counts, whether it has passed or is only assigned, unless it was canceled.
pub spec fn Trainee.lacks(self, skill_id: Text) -> Bool {
  @targets.get(skill_id) is some(target)
    and @orders.count(order => order.skills.has(skill_id) and order.stage is not :canceled) < target
}

pub spec fn Trainee.unpassed_pieces(self) -> Int {
  @orders.count(order => order.stage is not (:passed | :collected | :canceled))
}

pub fn Trainee.tally(self, skill_id: Text) -> Tally {
  claim (result.needed() > 0) == @lacks(skill_id)

  // Nothing shows as passed that the master hasn't passed.
  claim result.passed
    == @orders.count(order => order.skills.has(skill_id) and order.stage is :passed | :collected)

  Tally {
    target: @targets.get(skill_id) else 0,
    passed: @orders.count(order => order.skills.has(skill_id) and order.stage.has_passed()),
    assigned: @orders.count(order => order.skills.has(skill_id) and order.stage.is_open()),
  }
}

pub fn Trainee.queue(self) -> Size {
  claim result == @unpassed_pieces()

  @orders.count(order => order.stage.is_open())
}

// How many of these skills are unmet.
pub fn Trainee.gain(self, skills: [Text]) -> Size {
  claim result == skills.count(skill_id => @lacks(skill_id))

  skills.count(skill_id => @tally(skill_id).needed() > 0)
}
