// What the master does to other people's accounts. Masters can demote or disable each other, but
// nobody can do that to themselves, so a master is always left.
//
// Nothing here sets a password or an address, since whoever can do that can sign in as anyone, and
// read what's private to them. People choose their own passwords, by a link that's mailed to them.
import calls { Edit }
import logging
import server/backend { After, Staff, Tx }
import server/members
import server/password_reset
import ./account
import ./account { UserName }
import ./account_mail
import ./addresses
import ./apprentices
import ./brief
import ./disabling
import ./model/order { Event, Remark }
import ./pieces { Cancellations }
import ./reasons
import ./roles { Role }
import ./state { database, State }
import ./waiting_list

// If the role went to whoever joined first, a stranger could take over a new server. If no master
// can sign in, a new ADMIN_EMAIL adds another, who can then disable the old ones.
pub fn add_first_master() {
  if Env.get("ADMIN_EMAIL") is some(address)
      and addresses.is_saved_otherwise(database.members(), address) {
    logging.warn("ADMIN_EMAIL adds no master, since another spelling of it has an account")
    return
  }

  members.add_admin_from_env_with(
    "ADMIN_EMAIL",
    "ADMIN_PASSWORD",
    database,
    Role.master.rank(),
    (draft, master) => { draft.state.names.insert(master.id, "Master") },
  )
}

pub data Person {
  key id: Text,
  name: Text,
  email: Text,
  role: Role,
  is_invited: Bool,
  is_disabled: Bool,
  may_change: Bool,
}

export query list(staff: Staff) -> List<Person> {
  database.members().list().items.map(member => Person {
    id: member.id,
    name: account.name_of(database.state(), member.id),
    email: member.name,
    role: roles.with_rank(member.role),
    is_invited: member.invited,
    is_disabled: member.disabled,
    may_change: member.id != staff.id,
  })
}

// Adds a member, and mails them a link. Until they've used it, inviting them again sends a new one.
// Checking the mail settings needs a port, which a transaction can't use. So this returns `After`,
// and Invitation's `save` is the transaction.
export mutation invite(_: Staff, name: UserName, email: Text, role: Role) -> After<Invitation, ()> {
  account_mail.check_can_send()
  After(Invitation { name, email, role })
}

data Invitation { name: UserName, email: Text, role: Role }

Invitation is backend.Change {
  fn save(self, staff: Staff, edit db: State, edit tx: Tx) {
    address = addresses.mailable_account_name(tx.members, @email)
    member = password_reset.invite(edit tx, address, members.as_staff(staff), database)
    members.set_role(edit tx, member.id, @role.rank(), members.as_staff(staff), database)
    db.names.put(member.id, @name)
    apprentices.follow_account(staff, edit db, tx, member.id)
  }
}

// Removes someone who hasn't accepted, which ends their link and frees their address.
export mutation withdraw(staff: Staff, edit db: State, edit tx: Tx, id: Text) {
  members.withdraw_invitation(edit tx, id, members.as_staff(staff), database)
  apprentices.follow_account(staff, edit db, tx, id)

  // An apprentice's name stays, since an order from the first release may say how they compared.
  if not db.apprentices.has(id) { db.names.remove(id) }

  // If they've been given an order, they stay on the list as a former apprentice.
  if db.orders.count_by(it => it.apprentice, id) == 0 {
    db.apprentices.remove(id)
    db.own_targets.remove(id)
  }
}

export mutation correct_name(
  _: Staff,
  edit db: State,
  id: Text,
  change: Edit<UserName>,
) -> UserName {
  name = change.over(db.names.get(id) else fail calls.not_found("There's no such person."))
  db.names.put(id, name)
  name
}

export mutation set_role(staff: Staff, edit db: State, edit tx: Tx, id: Text, role: Role) {
  members.set_role(edit tx, id, role.rank(), members.as_staff(staff), database)
  apprentices.follow_account(staff, edit db, tx, id)
}

// For someone who has left. They're signed out and can't sign in, and their rows stay.
export mutation set_disabled(
  staff: Staff,
  edit db: State,
  edit tx: Tx,
  id: Text,
  is_disabled: Bool,
) {
  if is_disabled {
    members.disable(edit tx, id, members.as_staff(staff), database)
    waiting_list.end_for_disabled_account(staff, edit db, id)
  } else {
    members.enable(edit tx, id, members.as_staff(staff), database)
  }

  apprentices.follow_account(staff, edit db, tx, id)
}

// Their requests end in the same change, so none of them gets the room that this frees.
export mutation disable_and_cancel(
  staff: Staff,
  edit db: State,
  edit tx: Tx,
  id: Text,
  reason: Remark,
) -> Cancellations {
  spec event = Event { at: (old tx).now, by: (old tx).user_id, step: :cancel, remark: reason }
  claim if succeeds {
    not reason.is_blank() and every order_id: Text {
      if disabling.is_due(old db, order_id, id) {
        disabling.is_canceled(old db, db, order_id, event)
      }
    }
  }

  // Nobody else loses an order, and no apprentice loses a pass.
  claim every order_id: Text {
    if not disabling.is_own_order(old db, order_id, id)
        or brief.order(old db, order_id)?.stage is some(:passed | :collected | :canceled) {
      identical(db.orders.row(order_id), (old db).orders.row(order_id))
    }
  }

  claim if succeeds {
    every request_id: Text { not disabling.is_own_and_waiting(db, request_id, id) }
  }

  reasons.check_given(reason, field: "reason")
  set_disabled(staff, edit db, edit tx, id, true)
  pieces.cancel_for_disabled_account(staff, edit db, tx, id, reason)
}
