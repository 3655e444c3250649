// Which apprentice an order goes to, and whether a product is offered at all.
import ./order { Standing }
import ./practice { Trainee }

spec fn unmet(trainee: Trainee, skills: [Text]) -> Int {
  skills.count(skill_id => trainee.lacks(skill_id))
}

spec fn comes_before(first: Trainee, second: Trainee, skills: [Text]) -> Bool {
  unmet(first, skills) > unmet(second, skills)
    or (unmet(first, skills) == unmet(second, skills)
      and first.unpassed_pieces() < second.unpassed_pieces())
}

pub fn is_needed(trainees: [Trainee], skills: [Text]) -> Bool {
  claim result == (any trainee in trainees {
    any skill_id in skills { trainee.lacks(skill_id) }
  })

  trainees.any(trainee => trainee.gain(skills) > 0)
}

// Returns the position of the trainee who should make a piece with these skills. If they tie in
// everything, it's the earliest.
pub fn best(trainees: [Trainee], skills: [Text]) -> Size? {
  claim (result is none) == trainees.is_empty()
  claim if result is some(chosen) {
    chosen < trainees.size
      and (every other in trainees { not comes_before(other, trainees[chosen], skills) })
      and (every i in 0..chosen { comes_before(trainees[chosen], trainees[i], skills) })
  }

  // A piece is never wasted on someone who'd learn nothing from it while another needs it.
  claim if result is some(chosen) and (any other in trainees { unmet(other, skills) > 0 }) {
    unmet(trainees[chosen], skills) > 0
  }

  if trainees.is_empty() { return none }
  var leader: Size = 0
  for i in 1..trainees.size {
    if beats(standing(trainees[i], skills), standing(trainees[leader], skills)) { leader = i }
  }

  leader
}

fn beats(challenger: Standing, leader: Standing) -> Bool {
  (-challenger.gain, challenger.queue) < (-leader.gain, leader.queue)
}

pub fn standing(trainee: Trainee, skills: [Text]) -> Standing {
  Standing { apprentice_id: trainee.id, gain: trainee.gain(skills), queue: trainee.queue() }
}

// How many more orders for these skills would cover everyone, if nothing else were ordered. Each
// piece exercises all of them at once, so a trainee needs as many as their furthest skill does.
pub fn orders_to_cover(trainees: [Trainee], skills: [Text]) -> Int {
  trainees.sum(trainee => skills.map(skill_id => trainee.tally(skill_id).needed()).max() else 0)
}
