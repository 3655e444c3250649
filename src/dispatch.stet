// Gives out orders. That takes everyone's skill record, even when it's a customer who is asking, so
// these functions read the records themselves and tell a customer no more than yes or no.
import server/private_rows { Private }
import ./model/catalog { Product }
import ./model/matching
import ./model/order { Order }
import ./model/practice { Trainee }
import ./state { State }

fn team(db: State) -> List<Trainee> { db.present().map(id => db.trainee(private_rows.read_as(id))) }

// The products that are on offer, with their ids.
pub fn offered(db: State) -> List<(Text, Product)> {
  trainees = team(db)
  db.products.all().to_list().filter(((_, product)) => {
    product.is_listed and matching.is_needed(trainees, product.skills)
  })
}

// Saves an order as the best apprentice's, with a note of how everyone compared.
pub fn assign(edit db: State, id: Str, order: Order) {
  trainees = team(db)
  chosen = matching.best(trainees, order.skills) else panic("an offered product has an apprentice")
  standings = trainees.map(trainee => matching.standing(trainee, order.skills))
  db.orders.put(id, Private(trainees[chosen].id, Order { ..order, standings }))
}
