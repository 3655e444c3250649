import test_tabs { css }
import server/scenarios
import ./helpers/cast { assemble, order }
import ./main { play }

with scenarios

test "the master reads a piece's history, and why it went to whom it did" with test_tabs {
  play(() => {
    cast = assemble()
    _ = order(cast.ann, "Box")
    stool = order(cast.ann, "Stool")
    cast.step(cast.jonas, stool, :finish)
    cast.step(cast.master, stool, :send_back, "It wobbles.")
    tab = cast.master.open_tab("/workshop")
    tab.click("Stool no. 2")
    expect tab.texts(css(".history strong"))
      == ["Ordered by ann", "Marked finished by jonas", "Sent back by Master"]
    expect tab.is_visible("It wobbles.") and tab.is_visible("For ann · ann@example.com")
    expect tab.texts(css(".contenders span")) == ["jonas", "Chosen", "lena"]
    expect tab.texts(css(".contenders small"))
      == ["2 unmet skills, 0 in the queue", "1 unmet skill, 1 in the queue"]
  })
}

test "its apprentice isn't shown the others' figures, and nobody else can open it" {
  play(() => {
    cast = assemble()
    box = order(cast.ann, "Box")
    story = cast.lena.send(Server.stories.one(box))
    expect story.contenders.is_empty() and story.customer_email is none

    id = each(box, "no-such-piece")
    expect cast.jonas.send(Server.stories.one(id)) fails e
      and e.message == "That isn't on your bench."
    expect cast.ann.send(Server.stories.one(id)) fails e and e.kind is :forbidden
  })
}
