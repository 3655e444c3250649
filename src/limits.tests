// Bench limits. dispatch.tests also compares them with a plain model.
import calls { Edit }
import json
import tasks
import test_tabs { css }
import server/scenarios
import ./apprentices
import ./helpers/accounts { invited, joined }
import ./helpers/cast {
  assemble, maker_of, open_with_suggested_catalog, order, see_through, seen_offer, set_own_limit,
  set_usual_limit,
}
import ./main { play }
import ./model/catalog { Limit }
import ./products
import ./records
import ./shop

with scenarios

test "a newcomer gets no more than the limit, and the master reads that she had no room"
    with test_tabs {
  play(() => {
    master = open_with_suggested_catalog()
    ((lena, _), ann) = (invited("lena", :apprentice), joined("ann"))
    for _ in 0..3 { see_through(master, lena, order(ann, "Kitchen stool")) }
    _ = invited("mia", :apprentice)
    set_usual_limit(master, 2)
    stools = [1, 2, 3, 4].map(_ => order(ann, "Kitchen stool"))
    expect stools.map(id => maker_of(master, id)) == ["mia", "mia", "lena", "lena"]
    expect master.open_tab("/pieces/{stools[2]}").texts(css(".contenders span"))
      == ["lena", "Chosen", "mia", "No room"]
  })
}

test "limits of 0 and 21 are refused, and so is anyone but a master" {
  play(() => {
    cast = assemble()
    limit = each(0, 21)
    for (route, body) in [
      ("set_usual_limit", json.fill(`{"change": {"was": null, "now": ?}}`, limit)),
      ("set_limit", json.fill(`{"id": ?, "change": {"was": null, "now": ?}}`, cast.lena_id, limit)),
    ] {
      refusal = cast.master.post("/_calls/apprentices/{route}", body)
      expect refusal.status() == 400 and refusal.contains("from 1 to 20")
    }

    change = Edit<Limit?>.of(none, 20)
    for user in [cast.lena, cast.ann] {
      expect user.send(Server.apprentices.set_limit(cast.lena_id, change)) fails e
        and e.kind is :forbidden
      expect user.send(Server.apprentices.set_usual_limit(change)) fails e and e.kind is :forbidden
    }

    expect cast.master.send(Server.records.everyone()).all(it => it.limit is none)
  })
}

test "the catalog counts only the orders that there's room for" {
  play(() => {
    cast = assemble()
    set_usual_limit(cast.master, 1)
    set_own_limit(cast.master, cast.jonas_id, 20)
    expect cast.master.send(Server.products.list())[0].proposal?.orders_left == 3
    for _ in 0..3 { _ = order(cast.ann, "Stool") }
    expect cast.queues() == [1, 2] and cast.on_offer().is_empty()
  })
}

test "five people race for the two free benches, and neither goes over its limit" {
  play(() => {
    cast = assemble()
    set_usual_limit(cast.master, 1)
    customers = ["bo", "cy", "di", "ed", "flo"].map(name => joined(name))
    ordering = Server.shop.place(seen_offer(cast.ann, "Stool"), "")
    replies = simulate(only: [], () => tasks.map_index(5, i => customers[i].post_call(ordering)))
    expect replies.count(reply => reply.contains("no longer on offer")) == 3
    expect cast.queues() == [1, 1]
  })
}

test "the master sets the limits, and they and each apprentice see how full a bench is"
    with test_tabs {
  play(() => {
    cast = assemble()
    _ = [1, 2, 3].map(_ => order(cast.ann, "Stool"))
    office = cast.master.open_tab("/apprentices")
    office.type("Usual bench limit", each("0", "21"))
    office.click("Save limit")
    expect office.is_visible("Enter a number from 1 to 20.")
    office.type("Usual bench limit", "3")
    office.click("Save limit")
    expect office.texts(css(".summary .muted"))
      == ["· 2 of 3 in the queue", "· 1 of 3 in the queue"]

    office.click("lena")
    expect office.attribute("Their own bench limit", "placeholder") == "Blank for the usual 3"
    office.type("Their own bench limit", "1")
    office.click("Save limit")
    office.visit("/workshop")
    expect office.texts(css(".benches a")) == ["lena: 2 of 1", "jonas: 1 of 3"]
    expect cast.jonas.open_tab("/bench").has_text(css(".summary"), "1 of 3 in the queue")

    office.visit("/apprentices")
    office.type("Usual bench limit", "")
    office.click("Save limit")
    expect office.texts(css(".summary .muted")) == ["· 2 of 1 in the queue", "· 1 in the queue"]
  })
}
