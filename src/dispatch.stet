// Gives out orders. That takes everyone's skill record, even when it's a customer who is asking, so
// these functions read the records themselves and tell a customer no more than yes or no.
import server/backend { Staff }
import server/private_rows { Private }
import ./account
import ./model/catalog { Product }
import ./model/matching
import ./model/order { Order }
import ./model/practice { Trainee }
import ./state { State }

fn team(db: State) -> List<Trainee> { db.present().map(id => db.trainee(private_rows.read_as(id))) }

// The products that are on offer, with their ids.
pub fn offered(db: State) -> List<(Text, Product)> {
  trainees = team(db)
  db.products.all().to_list().filter(((_, product)) => {
    product.is_listed and matching.is_needed(trainees, product.skills)
  })
}

// Who'd get the next order for a product, and how many more it would take to close it.
pub data Proposal { apprentice: Text, gain: Int, orders_left: Int }

// Returns none if nobody needs these skills.
pub fn proposal(_: Staff, db: State, skills: [Text]) -> Proposal? {
  trainees = team(db)
  if not matching.is_needed(trainees, skills) { return none }
  chosen = trainees[try matching.best(trainees, skills)]
  Proposal {
    apprentice: account.name_of(db, chosen.id),
    gain: chosen.gain(skills),
    orders_left: matching.orders_to_cover(trainees, skills),
  }
}

// Saves an order as the best apprentice's, with a note of how everyone compared.
pub fn assign(edit db: State, id: Str, order: Order) {
  trainees = team(db)
  chosen = matching.best(trainees, order.skills) else panic("an offered product has an apprentice")
  standings = trainees.map(trainee => matching.standing(trainee, order.skills))
  db.orders.put(id, Private(trainees[chosen].id, Order { ..order, standings }))
}
