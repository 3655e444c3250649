// What the master does once, to open the shop.
import calls { Edit }
import server/backend { Staff, Tx, User }
import ./model/catalog { Description, Drawing, Name, Price, Product, Skill, SkillIds, Times }
import ./state { State }

// Where and when customers collect their orders. It's "" until the master has said.
export query collection(_user: User?, db: State) -> Description by anyone { db.collection }

export mutation set_collection(_: Staff, edit db: State, change: Edit<Description>) -> Description {
  db.collection = change.over(db.collection)
  db.collection
}

// The suggested catalog is modeled on a joiner's first year.
table Craft | label: Name             | target: Times {
  marking   | "Measuring and marking" | 6
  sawing    | "Sawing to a line"      | 6
  planing   | "Hand planing"          | 5
  mortises  | "Mortise and tenon"     | 3
  dovetails | "Dovetails"             | 3
  housings  | "Housing joints"        | 2
  miters    | "Miter joints"          | 1
  gluing    | "Gluing and clamping"   | 4
  finishing | "Oil finishing"         | 4
}

data Suggestion {
  name: Name,
  description: Description,
  drawing: Drawing,
  price: Price,
  crafts: List<Craft>,
}

const suggestions: List<Suggestion> = [
  Suggestion {
    name: "Kitchen stool",
    description: "Beech, 45 cm high, with four legs and pegged rails.",
    drawing: :stool,
    price: 24,
    crafts: [:marking, :sawing, :mortises, :finishing],
  },
  Suggestion {
    name: "Dovetailed box",
    description: "Cherry, 30 × 18 cm, for letters, tea or sewing things.",
    drawing: :box,
    price: 14.50,
    crafts: [:marking, :dovetails, :gluing],
  },
  Suggestion {
    name: "Wall shelf",
    description: "Spruce, 60 cm wide, with three shelves deep enough for paperbacks.",
    drawing: :shelf,
    price: 19,
    crafts: [:sawing, :planing, :housings],
  },
  Suggestion {
    name: "Bread board",
    description: "Oak, 40 × 22 cm, finished with food-safe oil.",
    drawing: :board,
    price: 8,
    crafts: [:planing, :gluing, :finishing],
  },
  Suggestion {
    name: "Picture frame",
    description: "Walnut, for an A4 picture. It comes without glass.",
    drawing: :frame,
    price: 9.50,
    crafts: [:miters, :gluing],
  },
  Suggestion {
    name: "Tool tote",
    description: "Ash, 45 cm long, for the garden or the shed.",
    drawing: :tote,
    price: 16,
    crafts: [:sawing, :planing, :dovetails],
  },
]

export mutation add_suggested_catalog(_: Staff, edit db: State, edit tx: Tx) {
  if db.skills.size() > 0 {
    fail calls.invalid("The catalog already has skills, so the suggested ones weren't added.")
  }

  var skill_ids = List<Text>()
  for craft in Craft.all {
    invariant every skill_id in skill_ids { db.skills.row(skill_id) is not none }

    id = tx.new_id()
    db.skills.insert(id, Skill { name: craft.label, target: craft.target })
    skill_ids.push(id)
  }

  for Suggestion { name, description, drawing, price, crafts } in suggestions {
    skills = SkillIds.of(crafts.map(craft => copy skill_ids[Int(craft)]))
      else panic("each has different crafts")
    db.products.insert(tx.new_id(), Product {
      name,
      description,
      drawing,
      price,
      skills,
      is_listed: true,
    })
  }
}
