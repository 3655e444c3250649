// What the master decides about each apprentice.
import calls { Edit }
import server/backend { Staff, Tx }
import server/private_rows { Private }
import ./access
import ./model/catalog { Times }
import ./roles { Role }
import ./state { Apprentice, State }

// Enrolls someone, or marks them as having left, to match their account. Call this after every
// change to an account.
pub fn follow_account(_: Staff, edit db: State, tx: Tx, id: Str) {
  is_apprentice = tx.members.get(id) is some(member)
    and member.role == Role.apprentice.rank()
    and not member.disabled

  if db.apprentices.get(id) is some(known) {
    if is_apprentice and known.presence is not :left { return }
    db.apprentices.put(id, Apprentice {
      ..known,
      presence: if is_apprentice { :present } else { :left },
    })
  } else if is_apprentice {
    db.apprentices.insert(id, Apprentice { enrolled_at: tx.now, presence: :present })
  }
}

export mutation set_away(_: Staff, edit db: State, id: Text, is_away: Bool) {
  var apprentice = find(db, id)
  if apprentice.presence is :left {
    fail calls.invalid("They've left the workshop. You can bring them back under People.")
  }

  apprentice.presence = if is_away { :away } else { :present }
  db.apprentices.put(id, apprentice)
}

// With none, they go back to the skill's usual number.
export mutation set_target(
  staff: Staff,
  edit db: State,
  id: Text,
  skill_id: Text,
  change: Edit<Times?>,
) -> Times? {
  _ = find(db, id)
  if not db.skills.has(skill_id) { fail calls.not_found("That skill has been removed.") }

  var own = db.own_targets_of(access.reader_for(access.master(staff), id))
  target = change.over(own.by_skill.get(skill_id))
  if target is some(times) {
    own.by_skill[skill_id] = times
  } else {
    _ = own.by_skill.swap_remove(skill_id)
  }

  db.own_targets.put(id, Private(id, own))
  target
}

fn find(db: State, id: Str) -> Apprentice {
  db.apprentices.get(id) else fail calls.not_found("There's no such apprentice.")
}
