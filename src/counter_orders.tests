// Orders that a master places, and what becomes of them when their role changes.
import random
import test_tabs { css }
import server/scenarios { TestClient, checkpoint, set_peer, wait }
import ./apprentices
import ./helpers/accounts { invited }
import ./helpers/cast {
  add_product, add_skill, assemble, Cast, open_with_suggested_catalog, order, step_call,
}
import ./helpers/mailbox { mail_so_far, mail_to }
import ./main { play }
import ./people
import ./roles { Role }
import ./shop
import ./workshop

with scenarios

test "a former master keeps only what they ordered for themselves" with test_tabs {
  play(() => {
    master = open_with_suggested_catalog()
    ((lena, _), (otto, otto_id)) = (invited("lena", :apprentice), invited("otto"))
    board = order(otto, "Bread board")
    master.send(Server.people.set_role(otto_id, :master))
    weber = "Frau Weber, 0171 555 0134"
    shelves = [1, 2, 3, 4, 5].map(_ => order(otto, "Wall shelf", weber))
    master.send(Server.people.set_role(otto_id, :customer))

    tab = otto.open_tab("/orders")
    expect tab.texts(css(".slip h2")) == ["Bread board"] and not tab.received_text().contains(weber)
    expect otto.send(Server.shop.cancel(shelves[0])) fails e
      and e.kind is :not_found
      and e.message == "There's no such order."
    _ = order(otto, "Kitchen stool")

    for (id, mails) in [(copy shelves[0], 0), (board, 1)] {
      since = checkpoint()
      lena.send(step_call(master, id, :finish))
      master.send(step_call(master, id, :pass))
      expect mail_to("otto", since).size == mails
    }

    expect master.send(Server.workshop.order_book()).map(it => copy it.wishes)
      == ["", weber, weber, weber, weber, weber, ""]
  })
}

// A plain model of one account, whose role keeps changing.
data Placed { id: Text, as_master: Bool, is_waiting: Bool = true }
data Otto { client: TestClient, id: Text, role: Role = :customer, placed: List<Placed> = [] }

fn Otto.owns(self, placed: Placed) -> Bool { @role is :master or not placed.as_master }

fn Otto.become(edit self, cast: Cast, role: Role) {
  cast.master.send(Server.people.set_role(@id, role))
  if role is :apprentice { cast.master.send(Server.apprentices.set_away(@id, true)) }
  @role = role
}

fn Otto.place(edit self) {
  his = @placed.filter(it => @owns(it))
  if @role is :master or (his.size < 15 and his.count(it => it.is_waiting) < 5) {
    @placed.push(Placed { id: order(@client, "Shelf"), as_master: @role is :master })
  } else {
    expect order(@client, "Shelf") fails e and e.kind is :invalid
  }
}

fn Otto.cancel(edit self, at: Int, strangers_order: Str) {
  reply = @client.post_call(Server.shop.cancel(@placed[at].id))
  if @owns(@placed[at]) {
    expect reply.status() < 300
    @placed[at].is_waiting = false
  } else {
    refusal = @client.post_call(Server.shop.cancel(strangers_order))
    expect reply.status() == 404 and reply.body == refusal.body
  }
}

// The master passes or cancels it, and Otto gets `role` while the mail is held up.
fn Otto.await_mail(edit self, cast: Cast, at: Int, passes: Bool, role: Role) {
  was_his = @owns(@placed[at])
  set_peer("smtp", :down, optional: true)
  if passes { cast.step(cast.lena, @placed[at].id, :finish) }
  cast.step(cast.master, @placed[at].id, if passes { :pass } else { :cancel }, "A remark.")
  @placed[at].is_waiting = false
  wait(5s)
  @become(cast, role)

  since = checkpoint()
  set_peer("smtp", :ok)
  wait(2m)
  expect mail_so_far("otto", since).size == if was_his and @owns(@placed[at]) { 1 } else { 0 }
}

test "a counter order is listed, canceled, mailed and counted as theirs only while they're a master" {
  set_time_limit(3m)
  var rng = random.new(each(0..6))
  draws = List.filled_by(50, _ => (rng.below(10), Role.all[rng.below(3)], rng.below(100)))
  play(() => {
    cast = assemble()
    cast.master.send(Server.apprentices.set_away(cast.jonas_id, true))
    _ = add_product(cast.master, "Shelf", 20, [add_skill(cast.master, "Planing", 99)])
    (anns, (client, id)) = (order(cast.ann, "Shelf"), invited("otto"))
    var otto = Otto { client, id }
    for (move, role, pick) in draws {
      waiting = List.filled_by(otto.placed.size, i => i).filter(i => otto.placed[i].is_waiting)
      if move < 2 {
        otto.become(cast, role)
      } else if move < 7 or waiting.is_empty() {
        otto.place()
      } else if move == 7 {
        otto.cancel(waiting[pick % waiting.size], anns)
      } else {
        otto.await_mail(cast, waiting[pick % waiting.size], passes: move == 8, role)
      }

      expect otto.client.send(Server.shop.my_orders()).map(it => copy it.id)
        == otto.placed.filter(it => otto.owns(it)).map(it => copy it.id).reversed()
    }
  })
}
