import test_tabs { css, open_tab }
import server/scenarios { becomes_true }
import ./helpers/accounts { invited, sign_in_by_form, signed_in }
import ./main { play }

with scenarios

test "the checklist takes a new master from an empty server to an open shop" with test_tabs {
  play(() => {
    (office, street) = (open_tab("/sign-in"), open_tab("/", browser: "phone"))
    expect street.has_text(css(".empty"), "Please look again soon")
    sign_in_by_form(office, "master")
    expect office.address() == "/workshop" and office.count(css(".checklist .done")) == 0
    office.click("Start with a suggested catalog")
    expect office.count(css(".checklist .done")) == 2

    office.click("Say where to collect")
    office.type("Where and when customers collect their orders", "Mühlgasse 4, on Fridays")
    office.click("Save")
    _ = invited("lena", :apprentice)
    office.visit("/workshop")
    expect office.count(css(".checklist")) == 0
    expect becomes_true(15s, () => street.count(css(".cards li")) == 6)
    expect street.has_text(css("main"), "Mühlgasse 4, on Fridays")
  })
}

test "the suggested catalog can't be added twice" {
  play(() => {
    master = signed_in("master")
    master.send(Server.setup.add_suggested_catalog())
    expect master.send(Server.setup.add_suggested_catalog()) fails e and e.kind is :invalid
  })
}
