import test_tabs { css }
import server/scenarios
import ./helpers/accounts { joined, signed_in }
import ./helpers/cast { add_skill }
import ./main { play }

with scenarios

test "the master adds a skill, changes its number and removes it" with test_tabs {
  play(() => {
    tab = signed_in("master").open_tab("/catalog/skills")
    expect tab.has_text(css(".empty"), "No skills yet")
    tab.type("New skill", "Sawing")
    tab.type("Times to practice", "4")
    tab.click("Add skill")
    expect tab.texts(css(".skill-target")) == ["4 times"] and tab.value("New skill") == ""

    tab.click("Edit Sawing")
    tab.type("Times", "100")
    tab.click("Save")
    expect tab.is_visible("Enter a number from 0 to 99.")
    tab.type("Times", "1")
    tab.click("Save")
    expect tab.texts(css(".skill-target")) == ["1 time"]

    tab.click("Remove Sawing")
    tab.click("Remove")
    expect tab.has_text(css(".empty"), "No skills yet")
  })
}

test "two skills can't have the same name" {
  play(() => {
    master = signed_in("master")
    (_, gluing) = (add_skill(master, "Sawing", 2), add_skill(master, "Gluing", 2))
    expect add_skill(master, "SAWING", 1) fails e and e.message.contains("already a skill")
    renaming = Edit.of(
      SkillDetails { name: "Gluing", target: 2 },
      SkillDetails { name: "sawing", target: 2 },
    )
    expect master.send(Server.skills.update(gluing, renaming)) fails e
      and e.message.contains("already a skill")
  })
}

test "a customer can't list or add skills" {
  play(() => {
    ann = joined("ann")
    expect ann.send(Server.skills.list()) fails e and e.kind is :forbidden
    expect add_skill(ann, "Sawing", 1) fails e and e.kind is :forbidden
  })
}
