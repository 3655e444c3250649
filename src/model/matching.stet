// Which apprentice an order goes to, and whether a product is offered at all.
import ./catalog { Product }
import ./order { Standing }
import ./practice { Bench }
import ./request { Request }

spec fn unmet(bench: Bench, skills: [Text]) -> Int {
  skills.count(skill_id => bench.needed(skill_id) > 0)
}

spec fn is_full(bench: Bench) -> Bool { bench.limit is some(limit) and bench.queue >= limit }

spec fn comes_before(first: Bench, second: Bench, skills: [Text]) -> Bool {
  if is_full(first) != is_full(second) { return is_full(second) }
  unmet(first, skills) > unmet(second, skills)
    or (unmet(first, skills) == unmet(second, skills) and first.queue < second.queue)
}

pub fn is_needed(team: [Bench], skills: [Text]) -> Bool {
  claim result == (any bench in team { unmet(bench, skills) > 0 })

  team.any(bench => bench.gain(skills) > 0)
}

pub fn can_be_taken(team: [Bench], skills: [Text]) -> Bool {
  claim result == (any bench in team { not is_full(bench) and unmet(bench, skills) > 0 })

  team.any(bench => bench.can_take(skills))
}

// Returns the position of the bench that should get a piece with these skills. Those with room come
// first, and if they tie in everything, it's the earliest.
pub fn best(team: [Bench], skills: [Text]) -> Size? {
  claim (result is none) == team.is_empty()
  claim if result is some(chosen) {
    chosen < team.size
      and (every other in team { not comes_before(other, team[chosen], skills) })
      and (every i in 0..chosen { comes_before(team[chosen], team[i], skills) })
  }

  // While anyone can take a piece, it never goes over a limit, or to someone who'd learn nothing.
  claim if result is some(chosen) and can_be_taken(team, skills) {
    not is_full(team[chosen]) and unmet(team[chosen], skills) > 0
  }

  if team.is_empty() { return none }
  var leader: Size = 0
  for i in 1..team.size {
    if beats(standing(team[i], skills), standing(team[leader], skills)) { leader = i }
  }

  leader
}

// The position of the bench that gets a new order with these skills, or none if nobody can take it.
pub fn taker(team: [Bench], skills: [Text]) -> Size? {
  if can_be_taken(team, skills) { best(team, skills) } else { none }
}

fn beats(challenger: Standing, leader: Standing) -> Bool {
  (not challenger.has_room, -challenger.gain, challenger.queue)
    < (not leader.has_room, -leader.gain, leader.queue)
}

pub fn standing(bench: Bench, skills: [Text]) -> Standing {
  Standing {
    apprentice_id: bench.id,
    gain: bench.gain(skills),
    queue: bench.queue,
    has_room: bench.has_room(),
  }
}

// How many more orders for these skills could be taken, if nothing else happened. Each piece
// exercises all of them at once, so an apprentice needs as many as their furthest skill does.
pub fn orders_to_cover(team: [Bench], skills: [Text]) -> Int {
  team.sum(bench => {
    needed = skills.map(skill_id => bench.needed(skill_id)).max() else 0
    room = max(0, (bench.limit else return needed) - bench.queue)
    min(needed, room)
  })
}

// The benches as they'd be if there were no limits, and these requests were served in turn.
pub fn foresee(team: [Bench], waiting: [Request]) -> List<Bench> {
  var unlimited = team.map(bench => Bench { ..bench, limit: none })
  for Request { product, .. } in waiting {
    chosen = taker(unlimited, product.skills) else continue
    unlimited[chosen] = unlimited[chosen].with_piece(product.skills)
  }

  unlimited
}

// To a customer, the last three are all just closed.
pub type Availability = on_offer | takes_requests | spoken_for | not_needed | unlisted

// `foreseen` is what `foresee` makes of the team.
pub fn availability(team: [Bench], foreseen: [Bench], product: Product) -> Availability {
  claim (result is :on_offer) == (product.is_listed and can_be_taken(team, product.skills))
  claim if result is :takes_requests { product.is_listed and is_needed(team, product.skills) }

  if not product.is_listed { return :unlisted }
  if can_be_taken(team, product.skills) { return :on_offer }
  if not is_needed(team, product.skills) { return :not_needed }
  if can_be_taken(foreseen, product.skills) { :takes_requests } else { :spoken_for }
}
