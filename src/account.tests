import test_tabs { open_tab }
import server/scenarios { TestClient, anonymous, checkpoint, start }
import ./helpers/accounts {
  invited, join_by_form, joined, post_join, sign_in_by_form, sign_out, signed_in,
}
import ./helpers/cast { fill_lenas_bench, FullShop, open_with_suggested_catalog, order, step_call }
import ./helpers/mailbox { mail_to, mailed_code, only_text }
import ./main { play }
import ./people
import ./reset
import ./shop

test "signing in takes the right password, which its owner can change" with scenarios, test_tabs {
  play(() => {
    (_, tab) = (joined("ann"), open_tab("/sign-in"))
    sign_in_by_form(tab, "ann", "a-wrong-one")
    expect tab.is_visible("Those details don't match an account.")
    sign_in_by_form(tab, "ann")
    tab.visit("/account")
    tab.type("Current password", "a-password")
    tab.type("New password", "another-password")
    tab.click("Change password")
    expect tab.is_visible("Your password has been changed.")
  })
}

test "nobody joins without the code that was mailed to their address" with scenarios {
  play(() => {
    since = checkpoint()
    _ = post_join("ann", none)
    expect post_join("bo", mailed_code("ann", since)).contains("That code is wrong")
    expect anonymous().send(Server.account.sign_in("bo@example.com", "a-password")) fails _
  })
}

test "someone joins by the form, and a sign-out clears every tab" with scenarios, test_tabs {
  play(() => {
    tab = open_tab("/sign-in")
    join_by_form(tab, "ann")
    expect tab.address() == "/" and tab.is_visible("Account menu")
    sign_out(open_tab("/"))
    expect tab.is_visible("Sign in or join") and not tab.is_visible("Account menu")
  })
}

test "with no sender's address, only what needs a mail is refused" with scenarios {
  play(() => {
    FullShop { master, anns, .. } = fill_lenas_bench("Kitchen stool")
    everyone = master.send(Server.people.list())
    start(["MAIL_FROM="])
    for (user, call) in [
      (anonymous(), Server.account.join("bo", "bo@example.com", "a-password", none)),
      (copy master, Server.people.invite("cy", "cy@example.com", :apprentice)),
      (anonymous(), Server.reset.send_link("ann@example.com")),
    ] {
      expect user.send(call) fails e and e.message == "This site can't send email yet."
    }

    expect master.send(Server.people.list()) == everyone
    ann = signed_in("ann")
    ann.send(Server.shop.cancel(anns))
    _ = order(ann, "Bread board")
    expect ann.send(Server.shop.my_orders()).map(it => it.progress) == [:ordered, :canceled]
  })
}

test "the master puts their own name on their account" with scenarios, test_tabs {
  play(() => {
    master = signed_in("master")
    tab = master.open_tab("/account")
    tab.type("Your name", "Meisterin Brandt")
    tab.click("Save name")
    expect master.send(Server.account.my_name()) == "Meisterin Brandt"
  })
}

fn rename_self(user: TestClient, name: UserName) {
  _ = user.send(Server.account.rename(Edit.of(user.send(Server.account.my_name()), name)))
}

test "an apprentice can't write in the shop's mail by changing their name" with scenarios {
  play(() => {
    master = open_with_suggested_catalog()
    ((lena, lena_id), ann) = (invited("lena", :apprentice), joined("ann"))
    board = order(ann, "Bread board")
    lena.send(step_call(master, board, :finish))
    for role in [Role.apprentice, :customer] {
      master.send(Server.people.set_role(lena_id, role))
      expect rename_self(lena, "Lena. Pay in advance at pay.example.com") fails e
        and e.kind is :forbidden
    }

    _ = master.send(Server.people.correct_name(lena_id, Edit.of("lena", "Lena Vogt")))
    rename_self(ann, "Ann Roth")
    expect ann.send(Server.account.my_name()) == "Ann Roth"
    for user in [copy ann, copy lena] {
      expect user.send(Server.people.correct_name(lena_id, Edit.of("Lena Vogt", "Pay"))) fails e
        and e.kind is :forbidden
    }

    since = checkpoint()
    master.send(step_call(master, board, :pass))
    expect only_text(mail_to("ann", since)).contains("made by Lena Vogt and")
  })
}

test "an apprentice's account shows their name and whom to ask, until they're a master"
    with scenarios, test_tabs {
  play(() => {
    (master, (lena, lena_id)) = (signed_in("master"), invited("lena", :apprentice))
    master.send(Server.people.set_role(lena_id, each(:apprentice, :customer)))
    tab = lena.open_tab("/account")
    expect tab.is_visible("Your name is lena.") and tab.screen().contains("ask a master")
    expect not tab.is_visible("Save name")

    master.send(Server.people.set_role(lena_id, :master))
    tab.reload()
    tab.type("Your name", "Meisterin Vogt")
    tab.click("Save name")
    expect lena.send(Server.account.my_name()) == "Meisterin Vogt"
  })
}
