// What the master decides about each apprentice, and how the list of them follows their accounts.
import calls { Edit }
import server/backend { Staff, Tx }
import server/members { Members }
import server/private_rows { Private }
import server/rules
import ./access
import ./model/catalog { Limit, Times }
import ./roles { Role }
import ./state { Apprentice, database, State }

// Enrolls someone, or marks them as having left, to match their account. Call this after every
// change that the master makes to an account.
pub fn follow_account(_: Staff, edit db: State, tx: Tx, id: Str) {
  is_apprentice = tx.members.get(id) is some(member)
    and member.role == Role.apprentice.rank()
    and not member.disabled

  if db.apprentices.get(id) is some(known) {
    if is_apprentice and known.presence is not :left { return }
    db.apprentices.put(id, Apprentice {
      ..known,
      presence: if is_apprentice { :present } else { :left },
    })
  } else if is_apprentice {
    is_invited = not has_accepted(tx.members, id)
    db.apprentices.insert(id, Apprentice { enrolled_at: tx.now, presence: :present, is_invited })
  }
}

fn has_accepted(accounts: Members, id: Str) -> Bool { accounts.get(id)?.invited == false }

// Call this when someone has chosen a password.
pub fn follow_invitation(edit db: State, tx: Tx, id: Str) {
  known = db.apprentices.get(id) else return
  is_invited = not has_accepted(tx.members, id)
  if is_invited != known.is_invited { db.apprentices.put(id, Apprentice { ..known, is_invited }) }
}

// Rows that the first release saved don't say who has yet to accept, so call this before serving.
pub fn follow_all_invitations() {
  database.change(rules.no_caller(), (db, tx) => {
    for id in db.apprentices.all().keys() { follow_invitation(edit db, tx, id) }
  })
}

export mutation set_away(_: Staff, edit db: State, id: Text, is_away: Bool) {
  var apprentice = find(db, id)
  if apprentice.presence is :left {
    fail calls.invalid("They've left the workshop. You can bring them back under People.")
  }

  apprentice.presence = if is_away { :away } else { :present }
  db.apprentices.put(id, apprentice)
}

export query usual_limit(_: Staff, db: State) -> Limit? { db.usual_limit }

export mutation set_usual_limit(_: Staff, edit db: State, change: Edit<Limit?>) -> Limit? {
  db.usual_limit = change.over(db.usual_limit)
  db.usual_limit
}

// With none, they go back to the usual limit.
export mutation set_limit(_: Staff, edit db: State, id: Text, change: Edit<Limit?>) -> Limit? {
  known = find(db, id)
  own_limit = change.over(known.own_limit)
  db.apprentices.put(id, Apprentice { ..known, own_limit })
  own_limit
}

// With none, they go back to the skill's usual number.
export mutation set_target(
  staff: Staff,
  edit db: State,
  id: Text,
  skill_id: Text,
  change: Edit<Times?>,
) -> Times? {
  _ = find(db, id)
  if not db.skills.has(skill_id) { fail calls.not_found("That skill has been removed.") }

  var own = db.own_targets_of(access.reader_for(access.master(staff), id))
  target = change.over(own.by_skill.get(skill_id))
  if target is some(times) {
    own.by_skill[skill_id] = times
  } else {
    _ = own.by_skill.swap_remove(skill_id)
  }

  db.own_targets.put(id, Private(id, own))
  target
}

fn find(db: State, id: Str) -> Apprentice {
  db.apprentices.get(id) else fail calls.not_found("There's no such apprentice.")
}
