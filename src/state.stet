// What the server saves. Rows are held in memory, and each change is synced to a log on disk before
// the reply is sent.
import server/members
import server/saved_state
import server/store
import ./model/catalog { Product, Skill }
import ./roles { Role }

pub type UserName = Text
  where not it.is_blank() and it.char_count() <= 100, "Enter a name of up to 100 characters."

pub type State {
  // By user id. Show these to others, and not email addresses.
  pub names: store.Table<Text, UserName> = store.Table(),
  pub skills: store.Table<Text, Skill> = store.Table(),
  pub products: store.Table<Text, Product> = store.Table(),
}

pub State is store.Tables

pub const database = saved_state.Database<State>.new()

// Users sign in with an email address that they've shown is theirs. Their session is in a cookie.
pub const store_options: saved_state.Options = saved_state.Options {
  members: members.Options {
    token_transport: :cookie,
    names: :confirmed_emails,
    top_role: Role.master.rank(),  // so that a master who leaves can be removed by another
  },
}

pub State is saved_state.Stored {
  keeps_members = true
  keeps_jobs = true
  staff_role = Role.master.rank()

  // This runs after every change, whichever mutation, job or sign-up made it. If a rule is broken,
  // nothing is saved. Each `proved require` has `stet prove` show that no change can break one.
  fn rules(before: State, after: State, edit tx: saved_state.Tx) {
    State { names, skills, products } = after
    is_master = tx.role >= Role.master.rank()

    only_own_name = names.all_changes(before.names, (member_id, _, _) => member_id == tx.user_id)
    tx.guard_rule("only the master can set someone else's name", is_master or only_own_name)

    same_catalog = skills.all_changes(before.skills, (_, _, _) => false)
      and products.all_changes(before.products, (_, _, _) => false)
    kept_catalog = tx.keeps_rule("only the master changes the catalog", is_master or same_catalog)
    proved require kept_catalog
  }

  fn invariants(before: State, after: State, edit checks: saved_state.Checks) {
    State { skills, products, .. } = after
    skills_exist = products.all_new_values(
      before.products,
      product => product.skills,
      ids => ids.all(id => skills.has(id)),
    )
    none_in_use_removed = skills.all_changes(before.skills, (id, _, _) => {
      skills.has(id) or after.products_with(id).is_empty()
    })

    checks.guard_rule("a product's skills exist", skills_exist and none_in_use_removed)
  }
}

pub fn State.products_with(self, skill_id: Str) -> List<Product> {
  @products.all().values().filter(product => product.skills.has(skill_id))
}

// The names are in the order of the master's list, and leave out any skill that has been removed.
pub fn State.skill_names(self, ids: [Text]) -> List<Text> {
  ids.sorted().filter_map(id => @skills.get(id).map(skill => Text(skill.name)))
}
