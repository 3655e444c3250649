import test_tabs { BrowserTab, css, open_tab }
import server/scenarios { becomes_true, checkpoint }
import ./helpers/accounts {
  invite_by_form, invited, join_by_form, sign_in_by_form, sign_out, signed_in,
}
import ./helpers/mailbox { mail_to, mailed_code, subjects }
import ./main { play }

with scenarios

test "the checklist takes a new master from an empty server to an open shop" with test_tabs {
  play(() => {
    (office, street) = (open_tab("/sign-in"), open_tab("/", browser: "phone"))
    expect street.has_text(css(".empty"), "Please look again soon")
    sign_in_by_form(office, "master")
    expect office.address() == "/workshop" and office.count(css(".checklist .done")) == 0
    office.click("Start with a suggested catalog")
    expect office.count(css(".checklist .done")) == 2

    office.click("Say where to collect")
    office.type("Where and when customers collect their orders", "Mühlgasse 4, on Fridays")
    office.click("Save")
    _ = invited("lena", :apprentice)
    office.visit("/workshop")
    expect office.count(css(".checklist")) == 0
    expect becomes_true(15s, () => street.count(css(".cards li")) == 6)
    expect street.has_text(css("main"), "Mühlgasse 4, on Fridays")
  })
}

test "README.md's example ends with a stool that's been collected" with test_tabs {
  play(() => {
    (tab, since) = (open_tab("/"), checkpoint())
    tab.click("Sign in or join")
    sign_in_by_form(tab, "master")
    tab.click("Start with a suggested catalog")
    tab.click("Invite your apprentices")
    invite_by_form(tab, "Lena", "lena@example.com", none)

    tab.visit("/reset#{mailed_code("lena", since)}")
    tab.type("Password", "a-password")
    tab.click("Set password")
    tab.click("Sign in with it")
    join_by_form(tab, "ann")
    tab.click("Order Kitchen stool")
    tab.click("Order for €24.00")

    change_user(tab, "lena")
    for step in ["Begin", "Mark finished"] { tab.click("{step}: Kitchen stool no. 1") }
    change_user(tab, "master")
    tab.click("Pass: Kitchen stool no. 1")
    tab.click("Pass")
    expect subjects(mail_to("ann", since)) == ["Your code to join", "Your order is ready"]
    tab.click("Hand over: Kitchen stool no. 1")
    tab.click("Hand over")
    tab.click("Orders")
    expect tab.texts(css("tbody td"))[..5] == ["1", "Kitchen stool", "ann", "Lena", "Collected"]
  })
}

fn change_user(tab: BrowserTab, name: Str) {
  sign_out(tab)
  tab.click("Sign in or join")
  sign_in_by_form(tab, name)
}

test "the suggested catalog can't be added twice" {
  play(() => {
    master = signed_in("master")
    master.send(Server.setup.add_suggested_catalog())
    expect master.send(Server.setup.add_suggested_catalog()) fails e and e.kind is :invalid
  })
}
