// ann@müller.de and ann@xn--mller-kva.de are one address, but Stet's accounts take them for two
// names. So every address that someone gives goes through here on its way to those.
import calls
import smtp
import unicode
import server/account as logins
import server/members { Members }

// The name of the account that has this address, or else the one that a new account would get.
pub fn account_name(accounts: Members, typed: Str) -> Text {
  address = unicode.trim(typed)
  if not logins.is_email(address) { fail not_an_address() }
  saved_name(accounts, address) else with_ascii_domain(address)
}

// For joining and inviting, which don't take an address that a relay may be unable to send to.
pub fn mailable_account_name(accounts: Members, typed: Str) -> Text {
  if not with_ascii_domain(unicode.trim(typed)).is_ascii() { fail not_an_address() }
  account_name(accounts, typed)
}

fn not_an_address() -> calls.CallError { calls.invalid("Enter an email address.", field: "email") }

// Whether this address has an account, but under another name.
pub fn is_saved_otherwise(accounts: Members, address: Str) -> Bool {
  saved_name(accounts, address) is some(name) and not unicode.equals_no_case(name, address)
}

// Looks for the account of an address that has several spellings. ADMIN_EMAIL is saved as it's
// written, and earlier releases saved every address that way, so there may even be two accounts.
// Each spelling then finds its own.
fn saved_name(accounts: Members, address: Str) -> Text? {
  wanted = with_ascii_domain(address)
  if not wanted.lower_ascii().contains("xn--") { return none }

  names = accounts.list().items
    .filter(member => unicode.equals_no_case(with_ascii_domain(member.name), wanted))
    .map(member => copy member.name)
  names.first_where(name => unicode.equals_no_case(name, address)) else try names.first()
}

// The address is unchanged if its domain has no such form.
pub fn with_ascii_domain(address: Str) -> Text {
  if address.is_ascii() { return address }
  (local_part, some(domain)) = address.cut_last('@') else return address

  // smtp only converts the domain if what comes before it is ASCII.
  stand_in = smtp.Address.parse_international("x@{domain}") else return address
  "{local_part}{stand_in.with_ascii_domain().as_str()[1..]}"
}
