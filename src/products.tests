import test_tabs { css }
import server/scenarios { wait }
import ./helpers/accounts { signed_in }
import ./helpers/cast { add_product, add_skill, assemble, change_product, order }
import ./main { play }
import ./model/catalog { Euros }
import ./skills { SkillDetails }

with scenarios

test "the master adds a product, edits it and removes it" with test_tabs {
  play(() => {
    master = signed_in("master")
    _ = (add_skill(master, "Sawing", 2), add_skill(master, "Gluing", 1))
    tab = master.open_tab("/catalog")
    tab.click("Add a product")
    tab.type("Name", "Stool")
    tab.type("Cost of materials in euros", "18,50")
    tab.click("Save")
    expect tab.is_visible("Choose from 1 to 50 different skills.")
    tab.click("Gluing")
    tab.click("Save")
    expect tab.texts(css(".badges .badge")) == ["Gluing"] and tab.texts(css(".price")) == ["€18.50"]

    tab.click("Edit Stool")
    tab.click("Sawing")
    tab.click("Save")
    expect tab.texts(css(".badges .badge")) == ["Sawing", "Gluing"]

    tab.click("Edit Stool")
    tab.click("Remove product")
    tab.click("Remove")
    expect tab.address() == "/catalog" and tab.has_text(css(".empty"), "No products yet")
  })
}

test "a price with a mark between its thousands isn't saved as a thousandth of it" with test_tabs {
  play(() => {
    cast = assemble()
    tab = cast.master.open_tab("/catalog/products/{cast.stool}")
    tab.type("Cost of materials in euros", each("1,250", "1.250", "2.000"))
    if each(true, false) { tab.click("Save") } else { tab.press("enter") }
    expect cast.master.send(Server.products.one(cast.stool)).price == 18.50
    expect tab.has_text(css(".field-error"), "such as 1250 or 18,50")

    tab.type("Cost of materials in euros", "1250,5")
    tab.press("enter")
    expect cast.master.send(Server.products.one(cast.stool)).price == 1250.50
  })
}

test "however a price is written, it's saved as that price or not at all" with test_tabs {
  set_time_limit(2m)
  play(() => {
    cast = assemble()
    tab = cast.master.open_tab("/catalog")
    (point, thousands) = each((".", ""), (",", ""), (".", ","), (",", "."), (",", " "))
    for euros in [0, 999, 1000, 1250, 10_000] {
      for (decimals, cents) in [("", 0), ("00", 0), ("5", 50), ("50", 50), ("05", 5)] {
        price = Price.of(Euros.units(euros * 100 + cents)) else continue
        whole: Text = if euros < 1000 {
          "{euros}"
        } else {
          "{euros / 1000}{thousands}{(euros % 1000).zero_pad(3)}"
        }

        change_product(cast.master, cast.stool, it => { it.price = 18 })
        tab.visit("/catalog/products/{cast.stool}")
        typed: Text = if decimals.is_empty() { whole } else { "{whole}{point}{decimals}" }
        tab.type("Cost of materials in euros", typed)
        tab.click("Save")
        saved = cast.master.send(Server.products.one(cast.stool)).price
        if tab.address() == "/catalog" {
          expect saved == price
        } else {
          expect saved == 18 and euros >= 1000 and not thousands.is_empty()
          tab.click("Cancel")
        }
      }
    }
  })
}

test "a skill can't be removed while a product exercises it, or added to one afterward" {
  play(() => {
    master = signed_in("master")
    (sawing, gluing) = (add_skill(master, "Sawing", 2), add_skill(master, "Gluing", 2))
    _ = add_product(master, "Stool", 18, [sawing])
    seen = Seen.of(SkillDetails { name: "Sawing", target: 2 })
    expect master.send(Server.skills.remove(sawing, seen)) fails e
      and e.message.contains("“Stool” exercises this skill")

    master.send(Server.skills.remove(gluing, Seen.of(SkillDetails { name: "Gluing", target: 2 })))
    expect add_product(master, "Box", 9, [gluing]) fails e and e.message.contains("been removed")
  })
}

test "a product can still be saved if a skill that was ticked for it is removed" with test_tabs {
  play(() => {
    master = signed_in("master")
    (_, gluing) = (add_skill(master, "Sawing", 2), add_skill(master, "Gluing", 1))
    tab = master.open_tab("/catalog/new")
    tab.type("Name", "Stool")
    tab.type("Cost of materials in euros", "18")
    for skill in ["Sawing", "Gluing"] { tab.click(skill) }
    master.send(Server.skills.remove(gluing, Seen.of(SkillDetails { name: "Gluing", target: 1 })))
    wait(2s)
    tab.click("Save")
    expect tab.address() == "/catalog" and tab.texts(css(".badges .badge")) == ["Sawing"]
  })
}

test "a product is saved with just the skills that its form shows as ticked" with test_tabs {
  set_time_limit(2m)
  play(() => {
    master = signed_in("master")
    names: List<Name> = ["Sawing", "Gluing", "Planing"]
    ids = names.map(name => add_skill(master, name, 1))
    stool = add_product(master, "Stool", 18, [copy ids[0]])
    tab = master.open_tab(
      if each(true, false) { "/catalog/new" } else { "/catalog/products/{stool}" }
    )
    tab.type("Name", "Bench")
    tab.type("Cost of materials in euros", "30")
    for name in names {
      if each(false, true) { tab.click(name) }
    }

    expected = names.filter(name => tab.is_checked(name)).filter(name => name != "Gluing")

    // Gluing is removed, and may be added again, which makes it a different skill.
    master.send(Server.skills.remove(ids[1], Seen.of(SkillDetails { name: "Gluing", target: 1 })))
    if each(false, true) { _ = add_skill(master, "Gluing", 1) }
    wait(2s)
    expect names.filter(name => tab.is_visible(name) and tab.is_checked(name)) == expected

    tab.click("Save")
    saved = master.send(Server.products.list()).first_where(it => it.details.name == "Bench")
    if expected.is_empty() {
      expect saved is none and tab.is_visible("Choose from 1 to 50 different skills.")
    } else {
      expect saved?.skill_names == expected.map(name => Text(name))
    }
  })
}

test "an open form follows another master who replaces one of the product's skills" with test_tabs {
  play(() => {
    cast = assemble()
    tab = cast.master.open_tab("/catalog/products/{cast.stool}")
    tab.type("Name", "Bench")
    tab.hide()
    planing = add_skill(cast.master, "Planing", 1)
    change_product(cast.master, cast.stool, it => { it.skills = [copy cast.gluing, copy planing] })
    sawing = Seen.of(SkillDetails { name: "Sawing", target: 2 })
    cast.master.send(Server.skills.remove(cast.sawing, sawing))
    tab.show()
    wait(2s)
    expect tab.is_checked("Gluing") and tab.is_checked("Planing")

    // The first press only points out the other master's change.
    for _ in 0..2 {
      tab.click("Save")
      wait(1s)
    }

    saved = cast.master.send(Server.products.one(cast.stool))
    expect saved.name == "Bench" and saved.skills == [copy cast.gluing, planing]
  })
}

test "the master is warned of a skill that no listed product exercises" with test_tabs {
  play(() => {
    master = signed_in("master")
    (sawing, gluing) = (add_skill(master, "Sawing", 2), add_skill(master, "Gluing", 2))
    _ = add_product(master, "Stool", 18, [sawing])
    change_product(master, add_product(master, "Box", 9, [sawing, gluing]), it => {
      it.is_listed = false
    })

    expect master.open_tab("/catalog/skills").texts(css(".list small"))
      == ["Stool", "No listed product exercises this yet."]
  })
}

test "the catalog says who is proposed for each product, and when it will close" with test_tabs {
  play(() => {
    cast = assemble()
    _ = order(cast.ann, "Box")
    tab = cast.master.open_tab("/catalog")
    expect tab.texts(css(".availability p")) == [
      "On offer for 4 more orders",
      "Proposed next: jonas, with 2 unmet skills",
      "On offer for 1 more order",
      "Proposed next: jonas, with 1 unmet skill",
    ]

    _ = order(cast.ann, "Stool")
    change_product(cast.master, cast.stool, it => { it.is_listed = false })
    tab.reload()
    expect tab.texts(css(".availability .status")) == ["Not listed", "Closed"]
  })
}

expect SkillIds.of(["saw", "saw"]) is none
