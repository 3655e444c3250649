// How scenes get their users. Everyone's password is "a-password", and the settings in main.tests
// add a master, who is `signed_in("master")`.
//
// `Server.FILE.NAME(…)` makes the call that the page would. A client's `send` sends it and returns
// the result, or fails as it would on the page. `post_call` returns the whole reply.
import test_tabs { BrowserTab, open_tab }
import server/scenarios { Checkpoint, Reply, TestClient, anonymous, as_user, checkpoint }
import ../account
import ../people
import ../reset
import ../roles { Role }
import ./mailbox { address_of, mailed_code }

// ## By calls

pub fn signed_in(who: Str) -> TestClient {
  signing_in = Server.account.sign_in(address_of(who), "a-password")
  as_user(who).with_login(anonymous().post_call(signing_in))
}

pub fn joined(name: Str) -> TestClient {
  since = checkpoint()
  _ = post_join(name, none)
  as_user(name).with_login(post_join(name, mailed_code(name, since)))
}

pub fn post_join(name: Str, code: Text?) -> Reply {
  anonymous().post_call(Server.account.join(name, address_of(name), "a-password", code))
}

// Returns someone who has accepted the master's invitation, and their account's id.
pub fn invited(name: Str, role: Role = :customer) -> (TestClient, Text) {
  invitee = send_invitation(signed_in("master"), name, role)
  (invitee.accept(), copy invitee.id)
}

pub data Invitee { id: Text, name: Text, code: Text }

pub fn send_invitation(master: TestClient, name: Str, role: Role) -> Invitee {
  since = checkpoint()
  master.send(Server.people.invite(name, address_of(name), role))
  Invitee { id: id_of(master, name), name, code: mailed_code(name, since) }
}

// Chooses a password, and signs in with it.
pub fn Invitee.accept(self) -> TestClient {
  anonymous().send(Server.reset.set_password(@code, "a-password"))
  signed_in(@name)
}

// Chooses a password by the newest link that they've been mailed.
pub fn follow_link(who: Str, since: Checkpoint, password: Str = "a-password") {
  anonymous().send(Server.reset.set_password(mailed_code(who, since), password))
}

pub fn id_of(master: TestClient, name: Str) -> Text {
  everyone = master.send(Server.people.list())
  copy (everyone.first_where(it => it.email == address_of(name)) else panic("not listed")).id
}

// ## By the page's forms

pub fn sign_in_by_form(tab: BrowserTab, who: Str, password: Str = "a-password") {
  tab.type("Email", address_of(who))
  tab.type("Password", password)
  tab.click("Sign in")
}

pub fn sign_out(tab: BrowserTab) {
  tab.click("Account menu")
  tab.click("Sign out")
}

// Signs in by the form, and returns the role of the account that this opens, if any.
pub fn role_on_signing_in(who: Str, password: Str = "a-password") -> Role? {
  tab = open_tab("/sign-in", browser: "elsewhere")
  sign_in_by_form(tab, who, password)
  if tab.is_visible("Those details don't match an account.") {
    tab.close()
    return none
  }

  role: Role = match tab.address() {
    "/workshop" => :master
    "/bench" => :apprentice
    else => :customer
  }

  sign_out(tab)
  tab.close()
  role
}

pub fn join_by_form(tab: BrowserTab, name: Str) {
  since = checkpoint()
  begin_joining(tab, name, address_of(name))
  finish_joining(tab, mailed_code(name, since))
}

// Leaves the form asking for the code, unless what's typed is refused.
pub fn begin_joining(tab: BrowserTab, name: Str, typed_address: Str) {
  tab.click("Create an account")
  tab.type("Email", typed_address)
  tab.type("Name", name)
  tab.type("Password", "a-password")
  tab.click("Join")
}

pub fn finish_joining(tab: BrowserTab, code: Str) {
  tab.type("Code", code)
  tab.click("Join")
}

// With none, the role is left as the form has it.
pub fn invite_by_form(office: BrowserTab, name: Str, typed_address: Str, role: Role?) {
  office.type("Their name", name)
  office.type("Their email", typed_address)
  if role is some(chosen) { office.type("Their role", chosen.name) }
  office.click("Invite")
}

pub fn ask_for_link(who: Str) {
  tab = open_tab("/forgot-password")
  tab.type("Email", address_of(who))
  tab.click("Send a link")
  tab.close()
}

// Signs in to an account that an earlier release saved. Tests hash passwords in a faster way, so
// this replaces theirs first. Give `mailbox` if the link goes to another spelling of the address.
pub fn returning(who: Str, mailbox: Str? = none) -> TestClient {
  since = checkpoint()
  ask_for_link(who)
  follow_link(mailbox else who, since)
  signed_in(who)
}
