// Opens two workshops that were saved by the last release that took an address as it was spelled.
// The files in third_release/ are from their data folders. This is what had happened there:
//
// - In umlauts/, ADMIN_EMAIL was meister@tischlerei-müller.de. Mia was invited as an apprentice at
//   mia@müller.de, which the page sent in its xn-- spelling, and she accepted.
// - twins/ goes on from there. The master's address joined as a customer, in its xn-- spelling.
//   Mia made Ann's kitchen stool, which passed while mail was down, so that mail is still waiting.
import test_tabs
import server/scenarios { Checkpoint }
import ./addresses { meister, meister_in_ascii }
import ./helpers/accounts { returning, role_on_signing_in, signed_in }
import ./helpers/mailbox { mail_to, only_text }
import ./main { play_with }
import ./people

with scenarios, test_tabs

const umlauts = embed "third_release/umlauts/"
const twins = embed "third_release/twins/"

fn everyone() -> List<Text> {
  signed_in(meister).send(Server.people.list()).map(it => copy it.name)
}

test "saved accounts sign in with an umlaut, whichever spelling they were saved in" {
  play_with(admin: meister, saved: umlauts, () => {
    _ = returning(meister, mailbox: meister_in_ascii)
    _ = returning("mia@müller.de", mailbox: "mia@xn--mller-kva.de")
    expect role_on_signing_in(meister) == some(:master)
    expect role_on_signing_in("mia@müller.de") == some(:apprentice)
    expect everyone() == ["Master", "Mia"]
  })
}

test "if an address has an account in both spellings, each spelling opens its own" {
  play_with(admin: meister, saved: twins, () => {
    _ = returning(meister, mailbox: meister_in_ascii)
    _ = returning(meister_in_ascii)
    expect role_on_signing_in(meister) == some(:master)
    expect role_on_signing_in("Meister@Tischlerei-MÜLLER.de") == some(:master)
    expect role_on_signing_in(meister_in_ascii) == some(:customer)
    expect everyone() == ["Master", "Mia", "Twin", "Ann"]
  })
}

test "mail that was left waiting goes as it is" {
  play_with(admin: meister, saved: twins, () => {
    expect only_text(mail_to("ann", Checkpoint {})).contains("Kitchen stool, was made by Mia")
  })
}
