// A customer's own orders and requests.
import locale
import widgets/dialog
import ../../share/wording { unlisted_reason }
import ../../src/access { Progress, Receipt, RequestSlip }
import ../../src/model/catalog { Drawing, Euros }
import ../../src/model/request { Status }
import ../../src/shop
import ./drawings { Picture }
import ./layout { Heading, Shell }
import ./parts { CollectionNote, euros }
import ../../src/setup

table label(progress: Progress) -> Str {
  :ordered    => "Ordered"
  :being_made => "Being made"
  :ready      => "Ready to collect"
  :collected  => "Collected"
  :canceled   => "Canceled"
}

const milestones: List<Progress> = [:ordered, :being_made, :ready, :collected]

type Entry = order(Receipt) | request(RequestSlip)

fn Entry.id(self) -> Text {
  match self {
    :order(receipt) => receipt.id
    :request(slip) => slip.id
  }
}

fn Entry.at(self) -> Moment {
  match self {
    :order(receipt) => receipt.placed_at
    :request(slip) => slip.asked_at
  }
}

fn Entry.is_waiting(self) -> Bool { self is :request(slip) and slip.status is :waiting }

view MyOrdersScreen() at "/orders" in Shell {
  live receipts = await Server.shop.my_orders()
  live requests = await Server.shop.my_requests()
  live collection = await Server.setup.collection()

  // What's still waiting comes first, and the rest has the newest first.
  live entries = (
    @requests.map(it => Entry.request(it)) + @receipts.map(it => Entry.order(it))
  ).sorted_by(it => (not it.is_waiting(), -it.at().ms()))

  <Heading title="My orders"/>
  if @entries.is_empty() {
    <div class="empty">
      <p>"You haven't ordered anything yet."</p>
      <a class="button primary" href="/">"See what's on offer"</a>
    </div>
  }
  <ul class="slips">
    for entry in @entries key entry.id() {
      match entry {
        :order(receipt) => <ReceiptCard receipt={receipt} collection={@collection}/>
        :request(slip) => <RequestCard slip={slip}/>
      }
    }
  </ul>
}

// What an order's card and a request's both begin with. The children say how it stands.
view EntryCard(
  name: Str,
  drawing: Drawing,
  price: Euros,
  wishes: Str,
  dated: Str,
  children: view(),
  ...li,
) {
  <li class="card slip" ...>
    <Picture drawing={drawing}/>
    <div class="stack">
      <div class="row">
        <hgroup><h2>{name}</h2><p>{dated}</p></hgroup>
        <span class="price end">{euros(price)}</span>
      </div>
      if not wishes.is_blank() { <p class="quote">{wishes}</p> }
      children()
    </div>
  </li>
}

view ReceiptCard(receipt: Receipt, collection: Str) {
  <EntryCard
    name={receipt.name}
    drawing={receipt.drawing}
    price={receipt.price}
    wishes={receipt.wishes}
    dated="Ordered on {locale.moment_date(receipt.placed_at)}"
  >
    if receipt.progress is :canceled {
      <p class="canceled">
        <span class="badge">{label(:canceled)}</span> " {receipt.why_canceled}"
      </p>
    } else {
      <Milestones reached={receipt.progress}/>
    }
    if receipt.progress is :ordered { <CancelButton receipt={receipt}/> }
    if receipt.maker is some(maker) {
      <p class="maker">"Made by {maker}, and passed by the master."</p>
    }
    if receipt.progress is :ready { <CollectionNote text={collection}/> }
  </EntryCard>
}

view CancelButton(receipt: Receipt) {
  <div>
    <button
      class="small"
      aria-label="Cancel {receipt.name}"
      on.click={
        question = "Cancel your order for {receipt.name}?"
        if await dialog.confirm(
          question,
          accept: "Cancel it",
          decline: "Keep it",
          is_destructive: true,
        ) {
          await Server.shop.cancel(receipt.id)
        }
      }
    >
      "Cancel order"
    </button>
  </div>
}

view Milestones(reached: Progress) {
  <ol class="milestones">
    for milestone in milestones key milestone {
      <li
        class.reached={Int(milestone) <= Int(reached)}
        aria-current={if milestone == reached { "step" }}
      >
        {label(milestone)}
      </li>
    }
  </ol>
}

view RequestCard(slip: RequestSlip) {
  <EntryCard
    class="request"
    name={slip.name}
    drawing={slip.drawing}
    price={slip.price}
    wishes={slip.wishes}
    dated="Asked on {locale.moment_date(slip.asked_at)}"
  >
    <p class="fate">
      <span class="badge" class.primary={slip.status is :waiting}>{status_label(slip.status)}</span>
      " {explanation(slip)}"
    </p>
    if slip.status is :waiting { <WithdrawButton slip={slip}/> }
  </EntryCard>
}

table status_label(status: Status) -> Str {
  :waiting                  => "Waiting"
  :served(_)                => "Ordered"
  :withdrawn                => "Withdrawn"
  :declined(_) or :unlisted => "Declined"
  :account_disabled         => "Ended"
}

fn explanation(slip: RequestSlip) -> Text {
  if slip.place is some(place) { return "Number {place} in line for this product." }
  match slip.status {
    :declined(reason) => reason
    :unlisted => unlisted_reason
    :account_disabled => "Your account was disabled while it was waiting."
    :waiting | :served(_) | :withdrawn => ""
  }
}

view WithdrawButton(slip: RequestSlip) {
  <div>
    <button
      class="small"
      aria-label="Withdraw {slip.name}"
      on.click={
        if await dialog.confirm(
          "Withdraw your request for {slip.name}?",
          "You'll lose your place on the waiting list.",
          accept: "Withdraw it",
          decline: "Keep it",
          is_destructive: true,
        ) {
          await Server.shop.withdraw(slip.id)
        }
      }
    >
      "Withdraw request"
    </button>
  </div>
}
