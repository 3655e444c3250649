// Gives out orders. That takes everyone's skill record, even when it's a customer who is asking, so
// these functions read the records themselves and tell a customer no more than yes or no.
import calls
import server/backend { Staff }
import server/private_rows { Private }
import ./account
import ./brief
import ./model/catalog { Product }
import ./model/matching
import ./model/order { Order, Piece }
import ./model/practice { Trainee }
import ./rules
import ./state { State }

// The records of those who are taking orders. Only the functions listed in main.stet may call this.
pub fn team(db: State, without: Text? = none) -> List<Trainee> {
  claim every trainee in result {
    without != trainee.id
      and brief.takes_orders(db, trainee.id)
      and brief.is_true_record(db, trainee)
  }

  claim every id: Text {
    if without != id and brief.takes_orders(db, id) {
      any trainee in result { trainee.id == id }
    }
  }

  db.taking_orders(without).map(id => db.trainee(private_rows.read_as(id)))
}

pub fn is_offered(db: State, product: Product) -> Bool {
  claim result == (product.is_listed and brief.would_help_someone(db, product.skills))

  product.is_listed and matching.is_needed(team(db), product.skills)
}

// The products that are on offer, each with its id.
pub fn offered(db: State) -> List<(Text, Product)> {
  claim identical(result[..], db.products.entries().filter(((_, product)) => {
    product.is_listed and brief.would_help_someone(db, product.skills)
  }))

  trainees = team(db)
  prove every skills: [Text] {
    matching.is_needed(trainees, skills) == brief.would_help_someone(db, skills)
  }

  db.products.all().to_list().filter(((_, product)) => {
    product.is_listed and matching.is_needed(trainees, product.skills)
  })
}

// Who'd get the next order for a product, and how many more it would take to close it.
pub data Proposal { apprentice: Text, gain: Int, orders_left: Int }

// By product id. A product that nobody needs has none.
pub fn proposals(_: Staff, db: State) -> Map<Text, Proposal> {
  trainees = team(db)
  var found = Map<Text, Proposal>()
  for row in db.products.all() {
    if proposal(db, trainees, row.value().skills) is some(next) { found[row.key()] = next }
  }

  found
}

fn proposal(db: State, trainees: [Trainee], skills: [Text]) -> Proposal? {
  if not matching.is_needed(trainees, skills) { return none }
  chosen = trainees[try matching.best(trainees, skills)]
  Proposal {
    apprentice: account.name_of(db, chosen.id),
    gain: chosen.gain(skills),
    orders_left: matching.orders_to_cover(trainees, skills),
  }
}

// The id of the apprentice who'd get this piece if it were reassigned.
pub fn successor(_: Staff, db: State, piece: Piece) -> Text? {
  trainees = team(db, without: piece.apprentice_id)
  copy trainees[try matching.best(trainees, piece.order.skills)].id
}

// Saves an order as the best apprentice's, with a note of how everyone compared.
pub fn assign(edit db: State, id: Str, order: Order, without: Text? = none) {
  claim succeeds == (any other: Text { without != other and brief.takes_orders(old db, other) })
  claim if succeeds {
    db.orders.row(id) is some(saved)
      and without != saved.owner
      and rules.is_best(team(old db, without), saved.owner, order.skills)
  }

  trainees = team(db, without)
  chosen = matching.best(trainees, order.skills)
    else fail calls.invalid("No other apprentice is taking orders.")
  prove rules.is_best(trainees, trainees[chosen].id, order.skills)
  standings = trainees.map(trainee => matching.standing(trainee, order.skills))
  db.orders.put(id, Private(trainees[chosen].id, Order { ..order, standings }))
}
