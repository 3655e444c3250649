// Joining the waiting list and leaving it. waiting_list.tests has what the workshop then does.
import calls { Seen }
import tasks
import server/scenarios { TestClient, anonymous, wait }
import ./account { joined }
import ./cast {
  ask, book, fill_lenas_bench, FullShop, offered_to, order, seen_for_waiting_list, set_usual_limit,
  taking_requests,
}
import ./main { play }
import ./products { change_product }
import ./records
import ./shop

with scenarios

fn place_of(customer: TestClient) -> Int? { customer.send(Server.shop.my_requests())[0].place }

test "requests speak for practice until a product closes, and a withdrawal opens it again" {
  play(() => {
    FullShop { master, lena, ann, .. } = fill_lenas_bench("Picture frame")
    customers = ["bo", "cy", "di"].map(name => joined(name))
    frame = seen_for_waiting_list(ann, "Picture frame")
    requests = customers.map(customer => ask(customer, "Picture frame"))
    expect customers.map(place_of) == [1, 2, 3]
    expect ann.send(Server.shop.ask(frame, "")) fails e
      and e.message.contains("no longer taking requests")
    expect taking_requests(ann)
      == ["Kitchen stool", "Dovetailed box", "Wall shelf", "Bread board", "Tool tote"]
    gluing = lena.send(Server.records.mine()).lines[7]
    expect gluing.skill == "Gluing and clamping" and gluing.assigned == 1

    customers[0].send(Server.shop.withdraw(requests[0]))
    expect customers.map(place_of) == [none, 1, 2] and taking_requests(ann).size == 6

    set_usual_limit(master, none)
    expect book(master) == [
      "1 Picture frame for ann by lena",
      "2 Picture frame for cy by lena",
      "3 Picture frame for di by lena",
    ]
    expect offered_to(ann).size == 6
  })
}

test "a place counts only the requests for the same product" {
  play(() => {
    ann = fill_lenas_bench("Bread board").ann
    _ = (ask(joined("bo"), "Wall shelf"), ask(ann, "Kitchen stool"), ask(ann, "Wall shelf"))
    expect ann.send(Server.shop.my_requests()).map(it => "{it.name} {it.place else 0}")
      == ["Wall shelf 2", "Kitchen stool 1"]
  })
}

test "a request is refused if the product has changed, or can be ordered, or to a visitor" {
  play(() => {
    FullShop { master, ann, .. } = fill_lenas_bench("Bread board")
    (shelf, stool) =
      (seen_for_waiting_list(ann, "Wall shelf"), seen_for_waiting_list(ann, "Kitchen stool"))
    expect anonymous().send(Server.shop.ask(shelf, "")) fails e and e.kind is :signed_out
    expect ann.send(Server.shop.place(shelf, "")) fails e
      and e.message.contains("no longer on offer")
    change_product(master, shelf.value.id, it => { it.price = 30 })
    expect ann.send(Server.shop.ask(shelf, "")) fails e and e.code == "changed_elsewhere"
    change_product(master, shelf.value.id, it => { it.is_listed = false })
    expect ann.send(Server.shop.ask(shelf, "")) fails e and e.message.contains("no longer taking")
    set_usual_limit(master, none)
    expect ann.send(Server.shop.ask(stool, "")) fails e and e.message.contains("on offer now")
    expect ann.send(Server.shop.my_requests()).is_empty()
  })
}

test "asking and withdrawing over and over is stopped until the next day" {
  play(() => {
    ann = fill_lenas_bench("Bread board").ann
    for _ in 0..14 { ann.send(Server.shop.withdraw(ask(ann, "Wall shelf"))) }
    wait(23h)
    expect ask(ann, "Wall shelf") fails e and e.message.contains("try again tomorrow")
    wait(1h)
    _ = ask(ann, "Wall shelf")
  })
}

test "five people race for the last three frames on the waiting list" {
  play(() => {
    ann = fill_lenas_bench("Picture frame").ann
    customers = ["bo", "cy", "di", "ed", "flo"].map(name => joined(name))
    asking = Server.shop.ask(seen_for_waiting_list(ann, "Picture frame"), "")
    replies = simulate(only: [], () => tasks.map_index(5, i => customers[i].post_call(asking)))
    expect replies.count(reply => reply.contains("no longer taking requests")) == 2
    places = customers.flat_map(it => it.send(Server.shop.my_requests())).filter_map(it => it.place)
    expect places.sorted() == [1, 2, 3]
  })
}
