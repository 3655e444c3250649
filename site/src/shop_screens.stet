// The shop's front, and the screen where a customer orders one product.
import calls
import icons { Icon }
import router
import widgets/toasts
import ../../src/account
import ../../src/shop { Offer }
import ./drawings { Picture }
import ./layout { Shell }
import ./parts { CollectionNote, euros }
import ./sign_in { SignInForm }
import ../../src/setup

view ShopScreen() at "/" in Shell {
  live offers = await Server.shop.offers()
  live collection = await Server.setup.collection()

  <div class="hero">
    <div class="stack">
      <h1>"Made by hand, by someone learning how"</h1>
      <p>
        "Our apprentices need real pieces to practice on. Order one, and pay only for the materials."
      </p>
    </div>
    <ol>
      <li><Icon name={icons.clipboard_list}/>"You order a piece."</li>
      <li><Icon name={icons.hammer}/>"An apprentice makes it."</li>
      <li><Icon name={icons.badge_check}/>"The master inspects it."</li>
      <li><Icon name={icons.hand_coins}/>"You pay when you collect it."</li>
    </ol>
  </div>
  <hgroup>
    <h2>"On offer now"</h2>
    <p>"A product is here only while an apprentice needs the practice."</p>
  </hgroup>
  if @offers.is_empty() {
    <p class="empty">
      "Our apprentices have all the work that they need for now. Please look again soon."
    </p>
  }
  <ul class="cards">
    for offer in @offers { <OfferCard offer={offer}/> }
  </ul>
  <CollectionNote text={@collection}/>
}

view OfferCard(offer: Offer) {
  <li class="card">
    <Picture drawing={offer.drawing}/>
    <h3>{offer.name}</h3>
    <p class="muted">{offer.description}</p>
    <footer>
      <span class="price">{euros(offer.price)}</span>
      <a class="button whole-card" href="/products/{offer.id}" aria-label="Order {offer.name}">
        "Order"
      </a>
    </footer>
  </li>
}

view ProductScreen(id: Text) at "/products/{id}" in Shell {
  live offers = await Server.shop.offers()
  live me = await Server.account.me()

  <a href="/">"← All products"</a>
  if @offers.first_where(it => it.id == id) is some(offer) {
    <title>"{offer.name} · Made by Our Apprentices"</title>
    <div class="product">
      <Picture drawing={offer.drawing}/>
      <div class="stack">
        <h1>{offer.name}</h1>
        <p>{offer.description}</p>
        <p>
          <span class="price">{euros(offer.price)}</span> <span class="muted">
            " for the materials. The work is free."
          </span>
        </p>
        if @me is some(me) {
          <OrderForm offer={offer} is_at_counter={me.role is :master}/>
        } else {
          <SignInForm title="Sign in to order"/>
        }
      </div>
    </div>
  } else {
    <p class="empty">
      "This product isn't on offer now. It may come back when an apprentice needs the practice."
    </p>
  }
}

view OrderForm(offer: Offer, is_at_counter: Bool) {
  live decision = calls.deciding_on(offer)

  <form
    on.submit={
      _ = await Server.shop.place(@decision.seen, form)
      toasts.show("Thank you. Your order is in the workshop.", kind: :success)
      router.push("/orders")
    }
  >
    <label>
      "Any wishes?"
      <textarea name="wishes" rows="3"></textarea>
      <small>
        if is_at_counter {
          "If this is for someone at the counter, put their name and phone number here."
        } else {
          "Optional. The apprentice will read this, and do what they can."
        }
      </small>
    </label>
    <button class="primary">"Order for {euros(offer.price)}"</button>
    <small class="muted">
      "We'll email you when it's ready, and you pay when you collect it. You can cancel until the work begins."
    </small>
  </form>
}
