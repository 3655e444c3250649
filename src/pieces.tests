import tasks
import test_tabs
import server/scenarios
import ./apprentices
import ./helpers/accounts { invited, joined }
import ./helpers/cast { assemble, Cast, open_with_suggested_catalog, order, step_call }
import ./main { play }
import ./people
import ./records
import ./shop
import ./stories

with scenarios

// Lena's passed and assigned pieces for each skill.
fn lenas_counts(cast: Cast) -> List<(Int, Int)> {
  cast.lena.send(Server.records.mine()).lines.map(line => (line.passed, line.assigned))
}

test "a piece counts once, and as passed only when the master passes it" {
  play(() => {
    cast = assemble()
    box = order(cast.ann, "Box")
    cast.step(cast.lena, box, :finish)
    cast.step(cast.master, box, :send_back, "The lid sticks.")
    cast.step(cast.lena, box, :finish)
    expect lenas_counts(cast) == [(0, 0), (0, 1)] and cast.queues() == [1, 0]
    cast.step(cast.master, box, :pass)
    expect lenas_counts(cast) == [(0, 0), (1, 0)] and cast.queues() == [0, 0]
    cast.step(cast.master, box, :hand_over)
    expect lenas_counts(cast) == [(0, 0), (1, 0)]
  })
}

test "at each stage, the server accepts just the steps that it offers each person" {
  play(() => {
    cast = assemble()
    box = order(cast.ann, "Box")
    path: List<(Step, List<Step>, List<Step>)> = [
      (:start, [:start, :finish], [:reassign, :cancel]),
      (:finish, [:finish], [:reassign, :cancel]),
      (:send_back, [], [:send_back, :pass, :cancel]),
      (:finish, [:finish], [:reassign, :cancel]),
      (:pass, [], [:send_back, :pass, :cancel]),
      (:hand_over, [], [:hand_over]),
    ]

    for (next, lenas, masters) in path {
      expect cast.lena.send(Server.pieces.bench(none))[0].steps == lenas
      expect cast.ticket(box).steps == masters
      for step in Step.all {
        expect cast.step(cast.ann, box, step, "No.") fails e and e.kind is :forbidden
        expect cast.step(cast.jonas, box, step, "No.") fails e and e.kind is :not_found
        if not lenas.has(step) {
          expect cast.step(cast.lena, box, step, "No.") fails e and e.kind is :forbidden | :invalid
        }

        if not masters.has(step) {
          expect cast.step(cast.master, box, step, "No.") fails e
            and e.kind is :forbidden | :invalid
        }
      }

      cast.step(if lenas.has(next) { cast.lena } else { cast.master }, box, next, "A remark.")
    }
  })
}

test "a pass that arrives late doesn't pass a piece that has been reworked since" {
  play(() => {
    cast = assemble()
    box = order(cast.ann, "Box")
    cast.step(cast.lena, box, :finish)
    late_pass = Server.pieces.advance(Seen.of(cast.ticket(box).version), :pass)
    cast.step(cast.master, box, :send_back, "The lid sticks.")
    cast.step(cast.lena, box, :finish)
    expect cast.master.send(late_pass) fails e and e.code == "changed_elsewhere"
  })
}

test "an apprentice sees only their own bench, and none once they're a customer" {
  play(() => {
    cast = assemble()
    box = order(cast.ann, "Box")
    expect cast.jonas.send(Server.pieces.bench(none)).is_empty()
    expect cast.jonas.send(Server.pieces.bench(cast.lena_id)) fails e and e.kind is :not_found
    cast.master.send(Server.people.set_role(cast.lena_id, :customer))
    expect cast.lena.send(Server.pieces.bench(none)) fails e and e.kind is :forbidden
    expect cast.step(cast.lena, box, :finish) fails e and e.kind is :forbidden
  })
}

test "a reassigned piece goes to the best of the others, and its practice goes with it" {
  play(() => {
    cast = assemble()
    (emre, _) = invited("emre", :apprentice)
    (stool, _) = (order(cast.ann, "Stool"), order(cast.ann, "Box"))  // for Lena and Jonas
    cast.step(cast.lena, stool, :start)
    cast.step(cast.master, stool, :reassign)
    expect cast.queues() == [0, 1, 1] and lenas_counts(cast) == [(0, 0), (0, 0)]
    expect emre.send(Server.pieces.bench(none)).map(it => it.stage) == [:started]
    expect cast.lena.send(Server.stories.one(stool)) fails e and e.kind is :not_found
  })
}

test "a piece is reassigned even if nobody else needs it, but not if nobody else is there" {
  play(() => {
    cast = assemble()
    (box, _) = (order(cast.ann, "Box"), order(cast.ann, "Box"))
    cast.master.send(Server.apprentices.set_away(cast.jonas_id, true))
    expect cast.step(cast.master, box, :reassign) fails e
      and e.message == "No other apprentice is taking orders."
    cast.master.send(Server.apprentices.set_away(cast.jonas_id, false))
    cast.step(cast.master, box, :reassign)
    expect cast.queues() == [0, 2]
  })
}

test "the master can't choose who gets a piece, or reassign one without naming who is next" {
  play(() => {
    cast = assemble()
    (_, emre_id) = invited("emre", :apprentice)
    was = cast.ticket(order(cast.ann, "Box"))
    seen = Seen.of(was.version)
    expect cast.master.send(Server.pieces.advance(seen, :reassign)) fails e and e.kind is :invalid
    named = Seen<Text?>.of(each(some(emre_id), some(cast.lena_id), none))
    expect cast.master.send(Server.pieces.reassign(seen, named)) fails e
      and e.code == "changed_elsewhere"
    expect cast.ticket(was.id) == was
  })
}

test "if the master reassigns a piece just as it's finished, only one of them succeeds" {
  play(() => {
    cast = assemble()
    box = order(cast.ann, "Box")
    seen = Seen.of(cast.ticket(box).version)
    moves = [
      (copy cast.lena, Server.pieces.advance(seen, :finish)),
      (copy cast.master, Server.pieces.reassign(seen, Seen.of(some(cast.jonas_id)))),
    ]

    worked = simulate(
      only: [],
      () => tasks.map_index(2, i => moves[i].0.post_call(moves[i].1).status() < 300),
    )
    expect worked[0] != worked[1]
    ticket = cast.ticket(box)
    expect "{ticket.stage.name}, with {ticket.apprentice}"
      == if worked[0] { "finished, with lena" } else { "queued, with jonas" }
  })
}

test "nobody can take a step with an order that's been canceled or collected" {
  play(() => {
    cast = assemble()
    box = order(cast.ann, "Box")
    if each(true, false) {
      cast.ann.send(Server.shop.cancel(box))
    } else {
      cast.step(cast.lena, box, :finish)
      for step in [Step.pass, :hand_over] { cast.step(cast.master, box, step) }
    }

    ended = cast.ticket(box)
    for step in Step.all {
      user = if step is :start | :finish { cast.lena } else { cast.master }
      expect cast.step(user, box, step, "No.") fails e and e.kind is :invalid
    }

    expect ended.steps.is_empty() and cast.ticket(box) == ended
  })
}

test "an apprentice who is made a master can't pass their own piece" with test_tabs {
  play(() => {
    master = open_with_suggested_catalog()
    (lena, lena_id) = invited("lena", :apprentice)
    board = order(joined("ann"), "Bread board")
    lena.send(step_call(master, board, :finish))
    master.send(Server.people.set_role(lena_id, :master))

    finished = master.send(Server.stories.one(board))
    expect lena.send(step_call(master, board, :pass)) fails e
      and e.kind is :forbidden
      and e.message == "You made this piece, so another master has to inspect it."
    expect master.send(Server.stories.one(board)) == finished
    for address in [Text("/workshop"), "/pieces/{board}"] {
      tab = lena.open_tab(address)
      expect tab.is_visible("Send back: Bread board no. 1")
      expect not tab.is_visible("Pass: Bread board no. 1")
    }

    master.send(step_call(master, board, :pass))
    expect master.send(Server.records.one(lena_id)).practiced == 3
    lena.send(step_call(master, board, :hand_over))
  })
}

test "a master may still send back, reassign or cancel their own piece" {
  play(() => {
    cast = assemble()
    box = order(cast.ann, "Box")
    cast.master.send(Server.people.set_role(cast.lena_id, :master))
    for step in [Step.finish, :send_back] { cast.step(cast.lena, box, step, "The lid sticks.") }
    if each(true, false) {
      cast.step(cast.lena, box, :cancel, "No cherry.")
    } else {
      // It's then Jonas who has made it.
      cast.step(cast.lena, box, :reassign)
      cast.step(cast.jonas, box, :finish)
      cast.step(cast.lena, box, :pass)
    }

    expect cast.queues() == [0, 0]
  })
}
