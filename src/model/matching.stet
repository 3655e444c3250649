// Which apprentice an order goes to, and whether a product is offered at all.
import ./order { Standing }
import ./practice { Bench }

spec fn unmet(bench: Bench, skills: [Text]) -> Int {
  skills.count(skill_id => bench.needs.get(skill_id) is some(times) and times > 0)
}

spec fn comes_before(first: Bench, second: Bench, skills: [Text]) -> Bool {
  unmet(first, skills) > unmet(second, skills)
    or (unmet(first, skills) == unmet(second, skills) and first.queue < second.queue)
}

pub fn is_needed(team: [Bench], skills: [Text]) -> Bool {
  claim result == (any bench in team { unmet(bench, skills) > 0 })

  team.any(bench => bench.gain(skills) > 0)
}

// Returns the position of the bench that should get a piece with these skills. If they tie in
// everything, it's the earliest.
pub fn best(team: [Bench], skills: [Text]) -> Size? {
  claim (result is none) == team.is_empty()
  claim if result is some(chosen) {
    chosen < team.size
      and (every other in team { not comes_before(other, team[chosen], skills) })
      and (every i in 0..chosen { comes_before(team[chosen], team[i], skills) })
  }

  // A piece is never wasted on someone who'd learn nothing from it while another needs it.
  claim if result is some(chosen) and (any other in team { unmet(other, skills) > 0 }) {
    unmet(team[chosen], skills) > 0
  }

  if team.is_empty() { return none }
  var leader: Size = 0
  for i in 1..team.size {
    if beats(standing(team[i], skills), standing(team[leader], skills)) { leader = i }
  }

  leader
}

fn beats(challenger: Standing, leader: Standing) -> Bool {
  (-challenger.gain, challenger.queue) < (-leader.gain, leader.queue)
}

pub fn standing(bench: Bench, skills: [Text]) -> Standing {
  Standing { apprentice_id: bench.id, gain: bench.gain(skills), queue: bench.queue }
}

// How many more orders for these skills would cover everyone, if nothing else were ordered. Each
// piece exercises all of them at once, so an apprentice needs as many as their furthest skill does.
pub fn orders_to_cover(team: [Bench], skills: [Text]) -> Int {
  team.sum(bench => skills.map(skill_id => bench.needed(skill_id)).max() else 0)
}
