// Who may see and do what. Exports get their private rows through these functions, and don't test
// the user themselves.
import calls
import server/backend { Staff, User }
import server/private_rows { Reader }
import ./roles { Role }

// Who is asking. Only this module can make one, from what the server knows of their session.
pub check Caller { pub readonly id: Text, pub readonly role: Role }

pub fn caller(user: User) -> Caller { Caller { id: user.id, role: roles.with_rank(user.role) } }
pub fn master(staff: Staff) -> Caller { Caller { id: staff.id, role: roles.with_rank(staff.role) } }

// The key to one apprentice's pieces and skill record.
pub fn reader_for(asking: Caller, apprentice_id: Str) -> Reader {
  claim succeeds
    == (asking.role is :master or (asking.role is :apprentice and asking.id == apprentice_id))
  claim if succeeds { result.owner == apprentice_id }

  match asking.role {
    :master => {}
    :apprentice => if asking.id != apprentice_id {
      fail calls.not_found("That isn't on your bench.")
    }
    :customer => fail calls.forbidden("That's only for the people in the workshop.")
  }

  private_rows.read_as(apprentice_id)
}
