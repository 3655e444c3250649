// Opens two workshops that were saved by the last release that took an address as it was spelled.
// The files in third_release/ are from their data folders. This is what had happened there:
//
// - In umlauts/, ADMIN_EMAIL was meister@tischlerei-müller.de. Mia was invited as an apprentice at
//   mia@müller.de, which the page sent in its xn-- spelling, and she accepted.
// - twins/ goes on from there. The master's address joined as a customer, in its xn-- spelling.
//   Mia made Ann's kitchen stool, which passed while mail was down, so that mail is still waiting.
import test_tabs
import server/scenarios { Checkpoint, anonymous, as_user, checkpoint }
import ./addresses { meister, meister_in_ascii }
import ./helpers/accounts { ask_for_link, follow_link, role_on_signing_in, signed_in }
import ./helpers/mailbox { mail_to, only_text }
import ./main { play_with_master }
import ./people

with scenarios, test_tabs

const umlauts_0: [u8] = embed "third_release/umlauts/state.0"
const umlauts_1: [u8] = embed "third_release/umlauts/state.1"
const umlauts_end: [u8] = embed "third_release/umlauts/state.end"
const twins_0: [u8] = embed "third_release/twins/state.0"
const twins_1: [u8] = embed "third_release/twins/state.1"
const twins_end: [u8] = embed "third_release/twins/state.end"

fn play_saved(state_0: [u8], state_1: [u8], state_end: [u8], scene: fn()) {
  files: [(Str, [u8])] = [
    ("data/state.0", state_0),
    ("data/state.1", state_1),
    ("data/state.end", state_end),
  ]
  play_with_master(meister, files, scene)
}

// Tests hash passwords in a faster way, so the saved ones have to be replaced.
fn replace_password(typed: Str, mailbox: Str) {
  since = checkpoint()
  ask_for_link(typed)
  follow_link(mailbox, since)
}

fn everyone() -> List<Text> {
  signed_in(meister).send(Server.people.list()).map(it => copy it.name)
}

test "saved accounts sign in with an umlaut, whichever spelling they were saved in" {
  play_saved(umlauts_0, umlauts_1, umlauts_end, () => {
    replace_password(meister, meister_in_ascii)
    replace_password("mia@müller.de", "mia@xn--mller-kva.de")
    expect role_on_signing_in(meister) == some(:master)
    expect role_on_signing_in("mia@müller.de") == some(:apprentice)
    expect everyone() == ["Master", "Mia"]
  })
}

test "if an address has an account in both spellings, each spelling opens its own" {
  play_saved(twins_0, twins_1, twins_end, () => {
    replace_password(meister, meister_in_ascii)
    replace_password(meister_in_ascii, meister_in_ascii)
    expect role_on_signing_in(meister) == some(:master)
    expect role_on_signing_in("Meister@Tischlerei-MÜLLER.de") == some(:master)
    expect role_on_signing_in(meister_in_ascii) == some(:customer)
    expect everyone() == ["Master", "Mia", "Twin", "Ann"]
  })
}

test "mail that was left waiting goes as it is" {
  play_saved(twins_0, twins_1, twins_end, () => {
    expect only_text(mail_to("ann", Checkpoint {})).contains("Kitchen stool, was made by Mia")
  })
}
