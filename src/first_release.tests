// Opens a workshop that the first release saved. The files in first_release/ are from its data
// folder, and can't be made again by today's program. This is what had happened there:
//
// - The master added the suggested catalog. Lena accepted as an apprentice, and Otto as a master.
// - Typo was invited as an apprentice, was compared for the first order, and was marked as away.
// - Lena made three kitchen stools, which all passed. She was briefly a master, and passed the
//   last.
// - Mia was invited as an apprentice, and was given the three stools that Otto then ordered.
import test_tabs { css }
import server/scenarios { kill, start }
import ./helpers/accounts { id_of, returning, send_invitation }
import ./helpers/cast { maker_of, order, step_call }
import ./main { play_with }
import ./people
import ./records
import ./shop
import ./stories
import ./workshop

with scenarios, test_tabs

const saved = embed "first_release/"

test "someone who hasn't accepted keeps their pieces, and the board points those out" {
  play_with(saved: saved, () => {
    master = returning("master")
    board = master.open_tab("/workshop")
    expect board.texts(css(".stats dd"))[1] == "1"
    expect board.texts(css("#to-make .danger"))
      == List<Text>.filled(3, "mia hasn't accepted their invitation.")
    for number in 4..=6 {
      board.click("Reassign: Kitchen stool no. {number}")
      expect board.has_text(css("dialog"), "It will go to lena")
      board.click("Not now")
    }

    expect maker_of(master, order(master, "Kitchen stool")) == "lena"
  })
}

test "once they accept, those pieces are on their bench, and aren't pointed out" {
  play_with(saved: saved, () => {
    master = returning("master")
    mia = send_invitation(master, "mia", :apprentice).accept()
    expect mia.open_tab("/bench").count(css("#to-make li")) == 3
    board = master.open_tab("/workshop")
    expect board.texts(css(".stats dd"))[1] == "2" and board.count(css("#to-make .danger")) == 0
  })
}

test "withdrawing an apprentice's invitation doesn't take them out of history" {
  play_with(saved: saved, () => {
    master = returning("master")
    master.send(Server.people.withdraw(id_of(master, "typo")))
    expect master.send(Server.records.everyone()).size == 2
    first = copy master.send(Server.workshop.board())[0].id
    expect master.send(Server.stories.one(first)).contenders[1].name == "typo"
  })
}

test "a piece isn't lost if its apprentice's invitation is withdrawn" {
  play_with(saved: saved, () => {
    master = returning("master")
    stool = copy master.send(Server.workshop.board())[3].id
    master.send(Server.people.withdraw(id_of(master, "mia")))
    kill()
    start([])

    stranded = copy master.send(Server.workshop.board())[3]
    expect stranded.id == stool and stranded.apprentice == "mia" and stranded.presence is :left
    master.send(step_call(master, stool, :reassign))
    expect master.send(Server.records.everyone()).map(it => it.queue) == [1, 0, 2]
  })
}

test "an order that a master placed back then stays with their account" {
  play_with(saved: saved, () => {
    master = returning("master")
    master.send(Server.people.set_role(id_of(master, "otto"), :customer))
    otto = returning("otto")
    otto.send(Server.shop.cancel(otto.send(Server.shop.my_orders())[0].id))
    expect otto.send(Server.shop.my_orders()).map(it => it.progress)
      == [:canceled, :ordered, :ordered]
  })
}

test "so it's canceled with that account's own orders" {
  play_with(saved: saved, () => {
    master = returning("master")
    expect master.send(Server.people.disable_and_cancel(id_of(master, "otto"), "Left")).canceled
      == 3
    expect master.send(Server.workshop.board()).map(it => it.number) == [1, 2, 3]
  })
}

test "a piece that its own maker passed back then stays passed" {
  play_with(saved: saved, () => {
    master = returning("master")
    stool = copy master.send(Server.workshop.board())[2].id
    expect master.send(Server.stories.one(stool)).history.map(it => "{it.step.name} by {it.by}")
      == ["finish by lena", "pass by lena"]
    master.send(step_call(master, stool, :hand_over))
    expect master.send(Server.records.one(id_of(master, "lena"))).lines[0].passed == 3
  })
}
