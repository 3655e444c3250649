// Apprentices' skill records. Each apprentice sees their own, and the master sees them all.
import calls
import server/backend { Staff, User }
import ./access { Caller }
import ./account
import ./model/catalog { Limit, Times }
import ./roles { Role }
import ./state { Presence, State }

pub data RecordLine {
  key skill_id: Text,
  skill: Text,
  usual_target: Times,
  own_target: Times?,
  target: Times,
  passed: Int,
  assigned: Int,
  needed: Int,
}

// `practiced` leaves out passes beyond a target, so it only reaches `to_practice` when every skill
// is complete.
pub data Record {
  key id: Text,
  name: Text,
  enrolled_at: Moment,
  presence: Presence,
  is_invited: Bool,
  takes_orders: Bool,
  queue: Int,
  limit: Limit?,
  own_limit: Limit?,
  practiced: Int,
  to_practice: Int,
  lines: List<RecordLine>,
}

export query everyone(staff: Staff, db: State) -> List<Record> {
  db.enrolled().map(id => record_of(db, access.master(staff), id))
}

export query one(staff: Staff, db: State, id: Text) -> Record {
  record_of(db, access.master(staff), id)
}

export query mine(user: User, db: State) -> Record {
  claim if succeeds { user.role >= Role.apprentice.rank() and result.id == user.id }

  record_of(db, access.caller(user), user.id)
}

fn record_of(db: State, asking: Caller, id: Str) -> Record {
  reader = access.reader_for(asking, id)
  apprentice = db.apprentices.get(id) else fail calls.not_found("There's no such apprentice.")
  (trainee, own) = (db.trainee(reader), db.own_targets_of(reader))
  lines = db.skills.all().map(row => {
    tally = trainee.tally(row.key())
    RecordLine {
      skill_id: row.key(),
      skill: row.value().name,
      usual_target: row.value().target,
      own_target: own.by_skill.get(row.key()),
      target: tally.target,
      passed: tally.passed,
      assigned: tally.assigned,
      needed: tally.needed(),
    }
  })

  Record {
    id,
    name: account.name_of(db, id),
    enrolled_at: apprentice.enrolled_at,
    presence: apprentice.presence,
    is_invited: apprentice.is_invited,
    takes_orders: apprentice.takes_orders(),
    queue: trainee.queue(),
    limit: trainee.limit,
    own_limit: apprentice.own_limit,
    practiced: lines.sum(line => min(line.passed, line.target)),
    to_practice: lines.sum(line => line.target),
    lines,
  }
}
