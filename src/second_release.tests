// Opens a workshop that the last release without bench limits saved. The files in second_release/
// are from its data folder. This is what had happened there:
//
// - The master added the suggested catalog, and Lena and Jonas accepted as apprentices.
// - Lena made Ann's kitchen stool, which passed.
// - The master ordered eight picture frames, and then Ann a wall shelf.
import test_tabs
import server/scenarios { kill, start }
import ./apprentices
import ./helpers/accounts { returning }
import ./helpers/cast { ask, book, offered_to, set_usual_limit, taking_requests }
import ./main { play_with }
import ./products
import ./records
import ./stories
import ./workshop

with scenarios, test_tabs

const saved = embed "second_release/"

test "it opens with no limits, no requests, and the same offers and proposals" {
  play_with(saved: saved, () => {
    master = returning("master")
    expect master.send(Server.apprentices.usual_limit()) is none
    expect master.send(Server.records.everyone()).map(it => (it.queue, it.limit is none))
      == [(5, true), (4, true)]
    expect master.send(Server.workshop.waiting()).is_empty() and taking_requests(master).is_empty()
    for ticket in master.send(Server.workshop.board()) {
      expect master.send(Server.stories.one(ticket.id)).contenders.all(it => it.has_room)
    }

    // These are what that release answered.
    expect offered_to(master)
      == ["Kitchen stool", "Dovetailed box", "Wall shelf", "Bread board", "Tool tote"]
    proposals = master.send(Server.products.list()).filter_map(it => copy it.proposal)
    expect proposals.map(it => "{it.apprentice} {it.gain} {it.orders_left}")
      == ["jonas 4 11", "jonas 2 11", "jonas 3 10", "jonas 2 9", "jonas 3 10"]

    set_usual_limit(master, 4)
    _ = ask(returning("ann"), "Tool tote")
    kill()
    start([])
    set_usual_limit(master, 5)
    expect book(master)[10..] == ["11 Tool tote for ann by jonas"]
  })
}
