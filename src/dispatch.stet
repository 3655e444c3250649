// Gives out orders. That takes everyone's skill record, even when it's a customer who is asking, so
// these functions read the records themselves and tell a customer no more than yes or no.
import calls
import server/backend { Staff }
import server/private_rows { Private }
import ./account
import ./brief
import ./model/catalog { Product }
import ./model/matching { Availability }
import ./model/order { Order, Piece }
import ./model/practice { Bench }
import ./rules
import ./state { State }

// The benches of those who are taking orders. Only the functions listed in main.stet may call this.
pub fn team(db: State, without: Text? = none) -> List<Bench> {
  claim every bench in result {
    without != bench.id and brief.takes_orders(db, bench.id) and brief.is_true_bench(db, bench)
  }

  claim every id: Text {
    if without != id and brief.takes_orders(db, id) {
      any bench in result { bench.id == id }
    }
  }

  db.taking_orders(without).map(id => db.trainee(private_rows.read_as(id)).bench())
}

pub fn is_offered(db: State, product: Product) -> Bool {
  claim result == (product.is_listed and brief.can_be_taken(db, product.skills))

  benches = team(db)
  proof brief.team_agrees(db, benches, product.skills)
  product.is_listed and matching.can_be_taken(benches, product.skills)
}

// The benches as they'd be if there were no limits, and the waiting requests were served.
fn foresee(db: State, benches: [Bench]) -> List<Bench> {
  matching.foresee(benches, db.waiting_ids().map(id => db.open_request(id).request))
}

// The ids of the waiting requests in which nobody who is taking orders has an unmet skill.
pub fn unneeded_requests(_: Staff, db: State) -> List<Text> {
  waiting = db.waiting_ids()
  if waiting.is_empty() { return [] }
  benches = team(db)
  waiting.filter(id => not matching.is_needed(benches, db.open_request(id).request.product.skills))
}

pub data Stock { id: Text, product: Product, availability: Availability }

// Every product, and whether it can be ordered or asked for.
pub fn stock(db: State) -> List<Stock> { stock_for(db, team(db)) }

fn stock_for(db: State, benches: [Bench]) -> List<Stock> {
  proved require brief.is_true_team(db, benches)
  claim result.size == db.products.entries().size
  claim every i, it in result {
    identical((it.id, it.product), db.products.entries()[i])
      and (it.availability is :on_offer)
        == (it.product.is_listed and brief.can_be_taken(db, it.product.skills))
      and if it.availability is :takes_requests {
        it.product.is_listed and brief.would_help_someone(db, it.product.skills)
      }
  }

  foreseen = foresee(db, benches)
  prove every (_, product) in db.products.entries() {
    matching.can_be_taken(benches, product.skills) == brief.can_be_taken(db, product.skills)
      and matching.is_needed(benches, product.skills)
        == brief.would_help_someone(db, product.skills)
  } by {
    brief.team_agrees(db, benches, product.skills)
  }

  db.products.all().to_list().map(((id, product)) => Stock {
    id,
    product,
    availability: matching.availability(benches, foreseen, product),
  })
}

// Who'd get the next order for a product, and how many more it would take to end the offer.
pub data Proposal { apprentice: Text, gain: Int, orders_left: Int }

// The stock as the master sees it. A product that nobody can take has no proposal.
pub fn stock_with_proposals(_: Staff, db: State) -> List<(Stock, Proposal?)> {
  benches = team(db)
  stock_for(db, benches).map(it => (copy it, proposal(db, benches, it.product.skills)))
}

fn proposal(db: State, benches: [Bench], skills: [Text]) -> Proposal? {
  chosen = benches[try matching.taker(benches, skills)]
  Proposal {
    apprentice: account.name_of(db, chosen.id),
    gain: chosen.gain(skills),
    orders_left: matching.orders_to_cover(benches, skills),
  }
}

// The id of the apprentice who'd get this piece if it were reassigned.
pub fn successor(_: Staff, db: State, piece: Piece) -> Text? {
  benches = team(db, without: piece.apprentice_id)
  copy benches[try matching.best(benches, piece.order.skills)].id
}

// Saves an order as the best apprentice's, with a note of how everyone compared.
pub fn assign(edit db: State, id: Str, order: Order, without: Text? = none) {
  claim succeeds == (any other: Text { without != other and brief.takes_orders(old db, other) })
  claim if succeeds {
    db.orders.row(id) is some(saved)
      and without != saved.owner
      and rules.is_best(team(old db, without), saved.owner, order.skills)
      and saved.read(private_rows.read_as(saved.owner)) is some(kept)
      and identical(kept, Order { ..order, standings: kept.standings })
  }

  claim identical(db, State { ..old db, orders: db.orders })
    and db.orders.differs_only_at(old db.orders, id)

  benches = team(db, without)
  chosen = matching.best(benches, order.skills)
    else fail calls.invalid("No other apprentice is taking orders.")
  prove rules.is_best(benches, benches[chosen].id, order.skills)
  standings = benches.map(bench => matching.standing(bench, order.skills))
  db.orders.put(id, Private(benches[chosen].id, Order { ..order, standings }))
}
