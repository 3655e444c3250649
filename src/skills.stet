// The skills that the workshop teaches, and how often each should be practiced.
import calls { Edit, Seen }
import unicode
import server/backend { Staff, Tx }
import ./model/catalog { Name, Skill, Times }
import ./state { State }

pub data SkillDetails { name: Name, target: Times }

// `products` names the listed products that exercise it.
pub data ListedSkill { key id: Text, skill: SkillDetails, products: List<Text> }

fn SkillDetails.new(skill: Skill) -> SkillDetails {
  SkillDetails { name: skill.name, target: skill.target }
}

// Skills stay in the order that they were added, which is usually the order they're taught in.
export query list(_: Staff, db: State) -> List<ListedSkill> {
  db.skills.all().map(row => ListedSkill {
    id: row.key(),
    skill: SkillDetails(row.value()),
    products: db.products_with(row.key()).filter(it => it.is_listed).map(it => Text(it.name)),
  })
}

export mutation add(_: Staff, edit db: State, edit tx: Tx, details: SkillDetails) -> Text {
  id = tx.new_id()
  save(edit db, id, details)
  id
}

export mutation update(
  _: Staff,
  edit db: State,
  id: Text,
  change: Edit<SkillDetails>,
) -> SkillDetails {
  details = change.over(find(db, id))
  save(edit db, id, details)
  details
}

export mutation remove(_: Staff, edit db: State, id: Text, seen: Seen<SkillDetails>) {
  seen.check_unchanged(find(db, id))
  if db.products_with(id).first() is some(product) {
    fail calls.invalid("“{product.name}” exercises this skill. Take it off that product first.")
  }

  db.skills.remove(id)
}

fn find(db: State, id: Str) -> SkillDetails {
  SkillDetails(db.skills.get(id) else fail calls.not_found("That skill has been removed."))
}

fn save(edit db: State, id: Str, details: SkillDetails) {
  check_name_is_free(db, id, details.name)
  db.skills.put(id, Skill { name: details.name, target: details.target })
}

fn check_name_is_free(db: State, id: Str, name: Str) {
  for row in db.skills.all() {
    if row.key() != id and unicode.name_key(row.value().name) == unicode.name_key(name) {
      fail calls.invalid("There's already a skill with that name.", field: "name")
    }
  }
}
