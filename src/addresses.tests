// The simulated browser hands a test to Chromium if it types such an address into a field that
// would rewrite it.
import test_tabs { BrowserTab, css, open_tab }
import server/scenarios { anonymous, checkpoint, start }
import ./account { code_sent_to, signed_in }
import ./cast { recipients }
import ./main { play, play_with_master }
import ./people
import ./reset
import ./roles { Role }

with scenarios, test_tabs

pub const meister = "meister@tischlerei-müller.de"
pub const meister_in_ascii = "meister@xn--tischlerei-mller-uzb.de"

// Types these into the page, and returns the role of the account that they open, if any.
pub fn role_on_signing_in(address: Str, password: Str = "a-password") -> Role? {
  tab = open_tab("/sign-in", browser: "elsewhere")
  tab.type("Email", address)
  tab.type("Password", password)
  tab.click("Sign in")
  if tab.is_visible("Those details don't match an account.") {
    tab.close()
    return none
  }

  role: Role = match tab.address() {
    "/workshop" => :master
    "/bench" => :apprentice
    else => :customer
  }

  tab.click("Account menu")
  tab.click("Sign out")
  tab.close()
  role
}

pub fn ask_for_link(address: Str) {
  tab = open_tab("/forgot-password")
  tab.type("Email", address)
  tab.click("Send a link")
  tab.close()
}

fn invite_by_form(office: BrowserTab, address: Str, role: Role) {
  office.type("Their name", "Otto")
  office.type("Their email", address)
  office.type("Their role", role.name)
  office.click("Invite")
}

// Leaves the form asking for the code.
fn begin_joining(address: Str) -> BrowserTab {
  tab = open_tab("/sign-in", browser: "newcomer")
  tab.click("Create an account")
  tab.type("Email", address)
  tab.type("Name", "Newcomer")
  tab.type("Password", "a-password")
  tab.click("Join")
  tab
}

fn open_people_as(address: Str) -> BrowserTab {
  tab = open_tab("/people", browser: "office")
  tab.type("Email", address)
  tab.type("Password", "a-password")
  tab.click("Sign in")
  tab
}

test "an invitation to a domain with ß goes there, and not to the one with ss" {
  play(() => {
    (master, since) = (signed_in("master"), checkpoint())
    office = master.open_tab("/people")
    invite_by_form(office, "otto@weiß.de", :master)
    expect recipients(since) == ["otto@xn--wei-7ka.de"]
    code = code_sent_to("otto@xn--wei-7ka.de", since)
    anonymous().send(Server.reset.set_password(code, "a-password"))
    expect role_on_signing_in("otto@weiß.de") == some(:master)
    expect role_on_signing_in("otto@xn--wei-7ka.de") == some(:master)
    expect role_on_signing_in("otto@weiss.de") is none

    later = checkpoint()
    invite_by_form(office, "otto@weiss.de", :customer)
    expect recipients(later) == ["otto@weiss.de"] and master.send(Server.people.list()).size == 3
  })
}

test "so does a code to join" {
  play(() => {
    since = checkpoint()
    tab = begin_joining("x@straße.de")
    expect recipients(since) == ["x@xn--strae-oqa.de"]
    tab.type("Code", code_sent_to("x@xn--strae-oqa.de", since))
    tab.click("Join")
    expect tab.is_visible("Account menu")
  })
}

test "a first master whose domain has an umlaut signs in, and resets their password" {
  play_with_master(meister, [], () => {
    (typed, since) = (each(meister, meister_in_ascii), checkpoint())
    expect role_on_signing_in(typed) == some(:master)
    ask_for_link(typed)
    expect recipients(since) == [meister_in_ascii]
    code = code_sent_to(meister_in_ascii, since)
    anonymous().send(Server.reset.set_password(code, "another-password"))
    expect role_on_signing_in(typed, "another-password") == some(:master)
  })
}

test "their address gets no second account by joining, by an invitation or by a restart" {
  play_with_master(meister, [], () => {
    (typed, since) = (each(meister, meister_in_ascii), checkpoint())
    tab = begin_joining(typed)
    tab.type("Code", code_sent_to(meister_in_ascii, since))
    tab.click("Join")
    expect tab.screen().contains("already has an account")

    office = open_people_as(meister)
    invite_by_form(office, typed, :customer)
    expect office.screen().contains("already has an account")
    start([])
    office.reload()
    expect office.count(css("tbody tr")) == 1
  })
}
