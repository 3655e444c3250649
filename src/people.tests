import json
import test_tabs { BrowserTab, css }
import server/scenarios { checkpoint }
import ./helpers/accounts {
  follow_link, id_of, invite_by_form, invited, send_invitation, signed_in,
}
import ./main { play }
import ./roles { Role }

test "the master invites another master, demotes them, and disables them"
    with scenarios, test_tabs {
  play(() => {
    (office, since) = (signed_in("master").open_tab("/"), checkpoint())
    office.click("Account menu")
    office.click("People")
    invite_by_form(office, "ann", "ann@example.com", :master)
    follow_link("ann", since)

    ann = signed_in("ann")
    expect ann.send(Server.people.list()).size == 2
    office.click("Change ann@example.com")
    office.click("Make customer")
    office.click("Change role")
    expect ann.send(Server.people.list()) fails e and e.kind is :forbidden
    office.click("Change ann@example.com")
    office.click("Disable")
    expect office.texts(css("tbody td"))[..4] == ["ann", "ann@example.com", "Customer", "Disabled"]
    expect ann.send(Server.people.list()) fails e and e.kind is :signed_out
  })
}

test "an apprentice can't invite anyone, give a role or disable the master" with scenarios {
  play(() => {
    ((lena, lena_id), master_id) =
      (invited("lena", :apprentice), id_of(signed_in("master"), "master"))
    for call in [
      Server.people.invite("cy", "cy@example.com", :customer),
      Server.people.set_role(lena_id, :master),
      Server.people.set_disabled(master_id, true),
    ] {
      expect lena.send(call) fails e and e.kind is :forbidden
    }
  })
}

test "a master can disable another, even the first, but not themselves" with scenarios {
  play(() => {
    ((ann, ann_id), first) = (invited("ann", :master), signed_in("master"))
    ann.send(Server.people.set_disabled(id_of(ann, "master"), true))
    expect first.send(Server.people.list()) fails e and e.kind is :signed_out
    expect ann.send(Server.people.set_disabled(ann_id, true)) fails e and e.kind is :forbidden
  })
}

test "the master corrects anyone's name, within the usual limits" with scenarios, test_tabs {
  play(() => {
    master = signed_in("master")
    _ = (invited("lena", :apprentice), invited("ann"), send_invitation(master, "otto", :master))
    (who, row) = each(("master", 0), ("lena", 1), ("ann", 2), ("otto", 3))
    var names: List<Text> = ["Master", "lena", "ann", "otto"]
    tab = master.open_tab("/people")
    tab.click("Change {who}@example.com")
    expect tab.is_visible("Disable") == (who != "master")
    tab.click("Correct name")
    expect tab.value("New name") == names[row]
    for refused in [Text(" "), "m".repeat(101)] {
      tab.type("New name", refused)
      tab.click("Save name")
      expect tab.is_visible("Enter a name of up to 100 characters.")
    }

    tab.type("New name", "Lena Vogt")
    tab.click("Save name")
    names[row] = "Lena Vogt"
    expect master.send(Server.people.list()).map(it => copy it.name) == names
    expect tab.count(css("dialog")) == 0 and tab.is_visible(css("td", text: "Lena Vogt"))
  })
}

test "the server refuses a blank name too, and a correction that would undo another"
    with scenarios {
  play(() => {
    (master, (_, id)) = (signed_in("master"), invited("lena", :apprentice))
    blank = json.fill(`{"id": ?, "change": {"was": "lena", "now": " "}}`, id)
    refusal = master.post("/_calls/people/correct_name", blank)
    expect refusal.status() == 400 and refusal.contains("Enter a name")

    _ = master.send(Server.people.correct_name(id, Edit.of("lena", "Lena Vogt")))
    expect master.send(Server.people.correct_name(id, Edit.of("lena", "Lena"))) fails e
      and e.code == "changed_elsewhere"
  })
}

// ## The invitation form

fn form_of(office: BrowserTab) -> List<Text> {
  ["Their name", "Their email", "Their role"].map(label => office.value(label))
}

fn warns_of_masters(office: BrowserTab) -> Bool {
  office.screen().contains("A master sees every record")
}

test "whoever is invited after a master is an apprentice, and a refusal keeps the form"
    with scenarios, test_tabs {
  play(() => {
    master = signed_in("master")
    office = master.open_tab("/people")
    invite_by_form(office, "Otto", "otto@example.com", :master)
    expect form_of(office) == ["", "", "apprentice"] and not warns_of_masters(office)

    invite_by_form(office, "Mia", "mia@example.com", none)
    expect master.send(Server.people.list()).map(it => it.role) == [:master, :master, :apprentice]

    invite_by_form(office, "Me", "master@example.com", :master)
    expect office.screen().contains("already has an account")
    expect form_of(office) == ["Me", "master@example.com", "master"] and warns_of_masters(office)
  })
}

type Attempt = new_address | taken_address | no_address

// A choice is none if the master leaves the role alone.
test "an invitation that's sent leaves the form as new, and one that's refused leaves it as typed"
    with scenarios, test_tabs {
  (first_choice, first) = (each(Role.all), each(Attempt.all))
  second_choice = each(none, some(Role.customer), some(Role.master))
  attempts = [
    (some(first_choice), first),
    (second_choice, Attempt.new_address),
    (none, :new_address),
  ]
  play(() => {
    master = signed_in("master")
    office = master.open_tab("/people")
    as_new = form_of(office)
    var role = Role.apprentice
    for number, (choice, attempt) in attempts {
      address: Text = match attempt {
        :new_address => "guest{number}@example.com"
        :taken_address => "master@example.com"
        :no_address => "guest"
      }

      invite_by_form(office, "Guest", address, choice)
      role = choice else role
      if attempt is :new_address {
        expect master.send(Server.people.list()).last()?.role == some(role)
        expect form_of(office) == as_new

        // The page puts back what was typed and never sent.
        if number == 1 { office.reload() }
        expect form_of(office) == as_new
        role = :apprentice
      } else {
        expect form_of(office) == ["Guest", address, role.name]
      }

      expect warns_of_masters(office) == (role is :master)
    }
  })
}
