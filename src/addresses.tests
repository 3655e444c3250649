// The simulated browser hands a test to Chromium if it types such an address into a field that
// would rewrite it.
import random
import tasks
import test_tabs { BrowserTab, css, open_tab }
import server/scenarios { anonymous, checkpoint, start, wait }
import ./account
import ./helpers/accounts {
  ask_for_link, begin_joining, finish_joining, follow_link, invite_by_form, role_on_signing_in,
  sign_in_by_form, sign_out, signed_in,
}
import ./helpers/mailbox { all_mail, mailed_code, recipients }
import ./main { play, play_with }
import ./people
import ./roles { Role }

with scenarios, test_tabs

pub const meister = "meister@tischlerei-müller.de"
pub const meister_in_ascii = "meister@xn--tischlerei-mller-uzb.de"

// Leaves the form asking for the code.
fn open_joining(typed: Str) -> BrowserTab {
  tab = open_tab("/sign-in", browser: "newcomer")
  begin_joining(tab, "Newcomer", typed)
  tab
}

test "an invitation to a domain with ß goes there, and not to the one with ss" {
  play(() => {
    (master, since) = (signed_in("master"), checkpoint())
    office = master.open_tab("/people")
    invite_by_form(office, "Otto", "otto@weiß.de", :master)
    expect recipients(all_mail(since)) == ["otto@xn--wei-7ka.de"]
    follow_link("otto@xn--wei-7ka.de", since)
    expect role_on_signing_in("otto@weiß.de") == some(:master)
    expect role_on_signing_in("otto@xn--wei-7ka.de") == some(:master)
    expect role_on_signing_in("otto@weiss.de") is none

    later = checkpoint()
    invite_by_form(office, "Otto", "otto@weiss.de", :customer)
    expect recipients(all_mail(later)) == ["otto@weiss.de"]
      and master.send(Server.people.list()).size == 3
  })
}

test "so does a code to join" {
  play(() => {
    since = checkpoint()
    tab = open_joining("x@straße.de")
    expect recipients(all_mail(since)) == ["x@xn--strae-oqa.de"]
    finish_joining(tab, mailed_code("x@xn--strae-oqa.de", since))
    expect tab.is_visible("Account menu")
  })
}

test "a first master whose domain has an umlaut signs in, and resets their password" {
  play_with(admin: meister, () => {
    (typed, since) = (each(meister, meister_in_ascii), checkpoint())
    expect role_on_signing_in(typed) == some(:master)
    ask_for_link(typed)
    expect recipients(all_mail(since)) == [meister_in_ascii]
    follow_link(meister_in_ascii, since, "another-password")
    expect role_on_signing_in(typed, "another-password") == some(:master)
  })
}

test "their address gets no second account by joining, by an invitation or by a restart" {
  play_with(admin: meister, () => {
    (typed, since) = (each(meister, meister_in_ascii), checkpoint())
    tab = open_joining(typed)
    finish_joining(tab, mailed_code(meister_in_ascii, since))
    expect tab.screen().contains("already has an account")

    office = open_tab("/people", browser: "office")
    sign_in_by_form(office, meister)
    invite_by_form(office, "Otto", typed, :customer)
    expect office.screen().contains("already has an account")
    start([])
    office.reload()
    expect office.count(css("tbody tr")) == 1
  })
}

test "spaces around an address are left out, and one that can't be mailed is refused" {
  play(() => {
    (office, since) = (signed_in("master").open_tab("/people"), checkpoint())
    expect role_on_signing_in(" master@example.com ") == some(:master)
    for typed in [
      "otto", "otto@", "o tto@weiß.de", "jörg@weiß.de", "otto@ｗeiß.de", "otto@weiß。de",
    ] {
      invite_by_form(office, "Otto", typed, :customer)
      tab = open_joining(typed)
      expect office.is_visible("Enter an email address.")
        and tab.is_visible("Enter an email address.")
      tab.close()
    }

    forgetful = open_tab("/forgot-password")
    forgetful.type("Email", "otto")
    forgetful.click("Send a link")
    expect forgetful.is_visible("Enter an email address.")

    invite_by_form(office, "Otto", " otto@weiß.de\u{a0}", :customer)
    expect recipients(all_mail(since)) == ["otto@xn--wei-7ka.de"]
  })
}

test "a first master may have an umlaut before the @ too" {
  play_with(admin: "jörg@müller.de", () => {
    expect role_on_signing_in(each("jörg@müller.de", "jörg@xn--mller-kva.de")) == some(:master)
  })
}

test "the sender's domain may have an umlaut" {
  play(() => {
    start(["MAIL_FROM=werkstatt@müller.de"])
    since = checkpoint()
    ask_for_link("master@example.com")
    mail = all_mail(since)
    expect recipients(mail) == ["master@example.com"]
      and mail[0].sender == "werkstatt@xn--mller-kva.de"
  })
}

test "joining and being invited at the same time, in two spellings, makes one account" {
  play(() => {
    (master, since) = (signed_in("master"), checkpoint())
    anonymous().send(Server.account.join("Mia", "mia@müller.de", "a-password", none))
    code = mailed_code("mia@xn--mller-kva.de", since)
    moves = [
      (anonymous(), Server.account.join("Mia", "mia@müller.de", "a-password", code)),
      (copy master, Server.people.invite("Mia", "mia@xn--mller-kva.de", :apprentice)),
    ]

    worked = simulate(
      only: [],
      () => tasks.map_index(2, i => moves[i].0.post_call(moves[i].1).status() < 300),
    )
    expect worked[0] != worked[1] and master.send(Server.people.list()).size == 2
  })
}

// ## Any address, wherever it's given

// Each row is one domain. Its first spelling is the one that a relay is given.
const domains: List<List<Text>> = [
  ["xn--wei-7ka.de", "weiß.de", "WEIẞ.DE", "XN--WEI-7KA.DE"],
  ["weiss.de", "WEISS.de"],
  ["xn--mller-kva.de", "müller.de", "MÜLLER.de", "mu\u{308}ller.de"],
  ["mueller.de"],
  ["muller.de"],
  ["xn--bro-hoa.xn--mller-kva.de", "büro.müller.de", "xn--bro-hoa.müller.de"],
  ["xn--0xaajbq.gr", "σοφος.gr"],
  ["xn--0xaakcn.gr", "σοφοσ.gr"],
]

type Door = invitation | joining | forgotten_password | signing_in | admin_email

// Gives an address at one door. `role` is that of its account, and so is the result, afterward.
fn give_address(door: Door, typed: Str, mailbox: Str, role: Role?) -> Role? {
  since = checkpoint()
  match door {
    :invitation => {
      office = signed_in("master").open_tab("/people")
      invite_by_form(office, "Otto", typed, :apprentice)
      expect office.screen().contains("already has an account") == (role is not none)
      office.close()
      if role is none { follow_link(mailbox, since) }
    }
    :joining => {
      tab = open_joining(typed)
      finish_joining(tab, mailed_code(mailbox, since))
      expect tab.screen().contains("already has an account") == (role is not none)
      if role is none { sign_out(tab) }
      tab.close()
    }
    :forgotten_password => ask_for_link(typed)
    :signing_in => expect role_on_signing_in(typed) == role
    :admin_email => start(["ADMIN_EMAIL={typed}"])
  }

  (is_mailed, new_role): (Bool, Role?) = match door {
    :invitation => (role is none, :apprentice)
    :joining => (true, :customer)
    :forgotten_password => (role is not none, none)
    :signing_in => (false, none)
    :admin_email => (false, :master)
  }

  sent = recipients(all_mail(since)).map(it => it.lower_ascii())
  expect sent.all(it => it == mailbox) and sent.size == if is_mailed { 1 } else { 0 }
  if role is none { new_role } else { role }
}

test "mail only goes to the address that was given, which has one account in all its spellings" {
  set_time_limit(3m)
  var rng = random.new(each(0..8))
  draws = List.filled_by(30, _ => (Door.all[rng.below(5)], rng.below(domains.size), rng.below(12)))
  play(() => {
    var accounts = List<Role?>.filled(domains.size, none)
    for (door, at, pick) in draws {
      (typed, mailbox) = (domains[at][pick % domains[at].size], domains[at][0])
      accounts[at] = give_address(door, "otto@{typed}", "otto@{mailbox}", accounts[at])
      expect signed_in("master").send(Server.people.list()).size
        == 1 + accounts.count(it => it is not none)

      wait(1h, jumps: 1)  // so that no limit on links or codes is reached
    }
  })
}
