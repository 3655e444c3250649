// How the screens fit a phone. These need Chromium, so the gate leaves them out. Run them with
// `stet test src/layout.tests --browser`.
import calls { Edit }
import test_tabs { browser_only, css, open_tab }
import server/scenarios { TestClient }
import ./account
import ./apprentices
import ./helpers/accounts { send_invitation, signed_in }
import ./helpers/cast { add_skill, ask, assemble, change_product, order, set_usual_limit }
import ./main { play }
import ./model/catalog { Name }
import ./people
import ./workshop

with scenarios, test_tabs

test "the shop fits a phone when a product has a long German name" {
  browser_only()
  play(() => {
    cast = assemble()
    change_product(cast.master, cast.box, it => { it.name = "Schwalbenschwanzschmuckkästchen" })
    tab = open_tab("/")
    tab.resize(360, 740)
    expect not tab.overflows_horizontally(css("html"))
  })
}

test "every screen fits a phone, with each name and text as long as it may be" {
  browser_only()
  set_time_limit(2m)
  play(() => {
    cast = assemble()
    name = Name("m".repeat(60))
    skill = add_skill(cast.master, name, 2)
    change_product(cast.master, cast.box, it => {
      it.name = name
      it.description = "m".repeat(300)
      it.skills = [copy skill]
    })

    _ = cast.ann.send(Server.account.rename(Edit.of("ann", "m".repeat(100))))
    _ = cast.master.send(Server.people.correct_name(cast.lena_id, Edit.of("lena", "m".repeat(100))))
    mia = send_invitation(cast.master, "mia", :apprentice)
    _ = cast.master.send(Server.people.correct_name(mia.id, Edit.of("mia", "m".repeat(100))))
    cast.master.send(Server.apprentices.set_away(mia.id, true))

    box = order(cast.ann, name, "m".repeat(500))
    cast.step(cast.lena, box, :finish)
    cast.step(cast.master, box, :pass, "m".repeat(500))
    set_usual_limit(cast.master, 1)
    _ = order(cast.master, name)
    compared = order(cast.master, name)
    cast.master.send(Server.workshop.decline(ask(cast.ann, name), "m".repeat(500)))
    _ = ask(cast.ann, name, "m".repeat(500))
    screens: List<(TestClient, List<Text>)> = [
      (copy cast.ann, ["/", "/products/{cast.box}", "/orders", "/account"]),
      (copy cast.lena, ["/bench", "/pieces/{box}"]),
      (
        copy cast.master,
        [
          "/workshop", "/order-book", "/pieces/{box}", "/pieces/{compared}", "/apprentices",
          "/apprentices/{cast.lena_id}",
          "/catalog", "/catalog/skills", "/catalog/products/{cast.box}", "/people",
        ],
      ),
    ]

    var too_wide = List<Text>()
    for (user, addresses) in screens {
      tab = user.open_tab("/")
      tab.resize(360, 740)
      for address in addresses {
        tab.visit(address)
        if tab.overflows_horizontally(css("html")) { too_wide.push(address) }
      }
    }

    office = cast.master.open_tab("/workshop")
    office.resize(360, 740)
    office.click(css("#waiting tbody button"))
    expect too_wide == [] and not office.overflows_horizontally(css("dialog"))

    office.visit("/people")
    office.click("Change ann@example.com")
    office.click("Disable and cancel orders")
    expect not office.overflows_horizontally(css("dialog"))
    office.type(css("dialog textarea"), "m".repeat(500))
    office.click("Disable and cancel")
    expect office.count(css("dialog")) == 0 and not office.overflows_horizontally(css("html"))
  })
}

test "the invitation form fits a phone, with its button level with the role or below it" {
  browser_only()
  play(() => {
    office = signed_in("master").open_tab("/people")
    office.resize(360, 740)
    expect office.bounding_box("Invite").y >= office.bounding_box("Their role").y - 1.0
  })
}

test "every short form fits a phone and any wider screen, with no button above a field's line" {
  browser_only()
  set_time_limit(2m)
  play(() => {
    cast = assemble()
    office = cast.master.open_tab("/")
    var too_high = List<Text>()
    for address in ["/people", "/catalog/skills", "/apprentices", "/apprentices/{cast.lena_id}"] {
      office.visit(address)
      if address == "/catalog/skills" { office.click("Edit Sawing") }
      for width in [320, 360, 420, 500, 600, 660, 800, 1200] {
        office.resize(width, 740)
        fields = office.bounding_boxes(css(".inline-form :is(input, select)"))
        buttons = office.bounding_boxes(css(".inline-form > button"))
        expect not fields.is_empty() and not buttons.is_empty()
        if buttons.any(
          button => fields.any(it => button.y + 2.0 < it.y < button.y + button.height)
        ) {
          too_high.push("{address} at {width}")
        }
      }
    }

    expect too_high == []
  })
}
