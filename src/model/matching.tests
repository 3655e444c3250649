import ./catalog { SkillIds, Times }
import ./order { Order, Stage }
import ./practice { Trainee }

fn piece(skills: SkillIds, stage: Stage) -> Order {
  Order {
    number: 1,
    customer_id: "ann",
    product_id: "stool",
    name: "Stool",
    description: "",
    drawing: :stool,
    price: 18,
    skills,
    wishes: "",
    placed_at: Moment.epoch(),
    standings: [],
    stage,
  }
}

// Someone who should saw twice and glue once.
fn trainee(orders: List<Order>) -> Bench {
  var targets = Map<Text, Times>()
  targets["saw"] = 2
  targets["glue"] = 1
  Trainee { id: "someone", targets, orders }.bench()
}

test "more unmet skills win, even against a shorter queue" {
  idle = trainee([piece(["glue"], :passed)])
  busy = trainee([piece(["saw"], :started), piece(["paint"], :queued)])
  expect best([idle, busy], ["saw", "glue"]) == 1
}

test "needing one skill many times counts as one unmet skill" {
  needs_two = trainee([piece(["paint"], :queued)])
  needs_one = trainee([piece(["saw"], :passed)])
  expect best([needs_two, needs_one], ["saw"]) == 1
}

test "a tie goes to the shorter queue, which leaves out passed and canceled pieces" {
  waiting = trainee([piece(["paint"], each(:queued, :started, :finished, :sent_back))])
  done =
    trainee([piece(["paint"], :passed), piece(["paint"], :collected), piece(["paint"], :canceled)])
  expect best([waiting, done], ["saw"]) == 1
}

test "a full tie goes to the first" { expect best([trainee([]), trainee([])], ["saw"]) == 0 }

test "assigned work covers a skill, and canceled work doesn't" {
  stage = each(Stage.all)
  expect is_needed([trainee([piece(["glue"], stage)])], ["glue"]) == (stage is :canceled)
}

test "nothing is needed with no apprentices, or for a skill that has been removed" {
  expect not is_needed([], ["saw"]) and best([], ["saw"]) is none
  expect not is_needed([trainee([])], ["paint"])
}

type TeamSize = Int where 1 <= it <= 6

test "orders for one product cover everyone exactly, and then it closes" (size: TeamSize) {
  var pieces = List.filled(size, List<Order>()), team = List.filled(size, trainee([]))
  skills: SkillIds = ["saw", "glue"]
  for placed in 0..size * 2 {
    expect orders_to_cover(team, skills) == size * 2 - placed
    expect is_needed(team, skills)
    chosen = best(team, skills) else panic("the team isn't empty")
    pieces[chosen].push(piece(skills, :queued))
    team[chosen] = trainee(pieces[chosen])
  }

  expect not is_needed(team, skills) and team.all(it => it.queue == 2)
}
