// A customer's own orders.
import locale
import widgets/dialog
import ../../src/access { Progress, Receipt }
import ../../src/shop
import ./drawings { Picture }
import ./layout { Heading, Shell }
import ./parts { CollectionNote, euros }
import ../../src/setup

table label(progress: Progress) -> Str {
  :ordered    => "Ordered"
  :being_made => "Being made"
  :ready      => "Ready to collect"
  :collected  => "Collected"
  :canceled   => "Canceled"
}

const milestones: List<Progress> = [:ordered, :being_made, :ready, :collected]

view MyOrdersScreen() at "/orders" in Shell {
  live receipts = await Server.shop.my_orders()
  live collection = await Server.setup.collection()

  <Heading title="My orders"/>
  if @receipts.is_empty() {
    <div class="empty">
      <p>"You haven't ordered anything yet."</p>
      <a class="button primary" href="/">"See what's on offer"</a>
    </div>
  }
  <ul class="slips">
    for receipt in @receipts {
      <ReceiptCard receipt={receipt} collection={@collection}/>
    }
  </ul>
}

view ReceiptCard(receipt: Receipt, collection: Str) {
  <li class="card slip">
    <Picture drawing={receipt.drawing}/>
    <div class="stack">
      <div class="row">
        <hgroup>
          <h2>{receipt.name}</h2>
          <p>"Ordered on {locale.moment_date(receipt.placed_at)}"</p>
        </hgroup>
        <span class="price end">{euros(receipt.price)}</span>
      </div>
      if not receipt.wishes.is_blank() { <p class="quote">{receipt.wishes}</p> }
      if receipt.progress is :canceled {
        <p class="canceled">
          <span class="badge">{label(:canceled)}</span> " {receipt.why_canceled}"
        </p>
      } else {
        <Milestones reached={receipt.progress}/>
      }
      if receipt.progress is :ordered { <CancelButton receipt={receipt}/> }
      if receipt.maker is some(maker) {
        <p class="maker">"Made by {maker}, and passed by the master."</p>
      }
      if receipt.progress is :ready { <CollectionNote text={collection}/> }
    </div>
  </li>
}

view CancelButton(receipt: Receipt) {
  <div>
    <button
      class="small"
      aria-label="Cancel {receipt.name}"
      on.click={
        question = "Cancel your order for {receipt.name}?"
        if await dialog.confirm(
          question,
          accept: "Cancel it",
          decline: "Keep it",
          is_destructive: true,
        ) {
          await Server.shop.cancel(receipt.id)
        }
      }
    >
      "Cancel order"
    </button>
  </div>
}

view Milestones(reached: Progress) {
  <ol class="milestones">
    for milestone in milestones key milestone {
      <li
        class.reached={Int(milestone) <= Int(reached)}
        aria-current={if milestone == reached { "step" }}
      >
        {label(milestone)}
      </li>
    }
  </ol>
}
