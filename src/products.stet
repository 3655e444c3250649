// The master's catalog of products. shop.stet has the part of it that customers see.
import calls { Edit, Seen }
import server/backend { Staff, Tx }
import ./brief
import ./dispatch { Proposal }
import ./model/catalog { Description, Drawing, Name, Price, Product, SkillIds }
import ./model/matching { Availability }
import ./state { State }

pub data ProductDetails {
  name: Name,
  description: Description = "",
  drawing: Drawing = :stool,
  price: Price,
  skills: SkillIds,
  is_listed: Bool = true,
}

pub data ListedProduct {
  key id: Text,
  details: ProductDetails,
  skill_names: List<Text>,
  availability: Availability,
  proposal: Proposal?,
  waiting: Int,
}

fn ProductDetails.new(product: Product) -> ProductDetails {
  Product { name, description, drawing, price, skills, is_listed } = product
  ProductDetails { name, description, drawing, price, skills, is_listed }
}

export query list(staff: Staff, db: State) -> List<ListedProduct> {
  // The board counts the products that are on offer from this list.
  claim succeeds and result.size == db.products.entries().size and every i, listed in result {
    db.products.entries()[i] is (_, product)
      and (listed.availability is :on_offer)
        == (product.is_listed and brief.can_be_taken(db, product.skills))
  }

  claim dispatch.team.calls.size <= 1  // It reads every order.

  dispatch.stock_with_proposals(staff, db).map(((stock, proposal)) => ListedProduct {
    id: stock.id,
    details: ProductDetails(stock.product),
    skill_names: db.skill_names(stock.product.skills),
    availability: stock.availability,
    proposal,
    waiting: db.requests.count_by(it => it.waiting_for, stock.id),
  })
}

export query one(_: Staff, db: State, id: Text) -> ProductDetails { find(db, id) }

export mutation add(_: Staff, edit db: State, edit tx: Tx, details: ProductDetails) -> Text {
  id = tx.new_id()
  save(edit db, id, details)
  id
}

export mutation update(
  _: Staff,
  edit db: State,
  id: Text,
  change: Edit<ProductDetails>,
) -> ProductDetails {
  details = change.over(find(db, id))
  save(edit db, id, details)
  details
}

export mutation remove(_: Staff, edit db: State, id: Text, seen: Seen<ProductDetails>) {
  seen.check_unchanged(find(db, id))
  db.products.remove(id)
}

fn find(db: State, id: Str) -> ProductDetails {
  ProductDetails(db.products.get(id) else fail calls.not_found("That product has been removed."))
}

fn save(edit db: State, id: Str, details: ProductDetails) {
  ProductDetails { name, description, drawing, price, skills, is_listed } = details
  if not skills.all(skill_id => db.skills.has(skill_id)) {
    fail calls.invalid("One of those skills has been removed. Choose the skills again.")
  }

  db.products.put(id, Product { name, description, drawing, price, skills, is_listed })
}
