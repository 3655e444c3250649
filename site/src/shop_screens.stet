// The shop's front, and the screen where a customer orders one product or asks for it.
import calls
import icons { Icon }
import router
import widgets/toasts
import ../../src/account
import ../../src/shop { Offer }
import ./drawings { Picture }
import ./layout { Shell }
import ./parts { CollectionNote, euros }
import ./sign_in { SignInForm }
import ../../src/setup

view ShopScreen() at "/" in Shell {
  live front = await Server.shop.front()
  live collection = await Server.setup.collection()

  <div class="hero">
    <div class="stack">
      <h1>"Made by hand, by someone learning how"</h1>
      <p>
        "Our apprentices need real pieces to practice on. Order one, and pay only for the materials."
      </p>
    </div>
    <ol>
      <li><Icon name={icons.clipboard_list}/>"You order a piece."</li>
      <li><Icon name={icons.hammer}/>"An apprentice makes it."</li>
      <li><Icon name={icons.badge_check}/>"The master inspects it."</li>
      <li><Icon name={icons.hand_coins}/>"You pay when you collect it."</li>
    </ol>
  </div>
  <hgroup>
    <h2>"On offer now"</h2>
    <p>"A product is here only while an apprentice needs the practice."</p>
  </hgroup>
  if @front.on_offer.is_empty() {
    <p class="empty">
      if @front.taking_requests.is_empty() {
        "Our apprentices have all the work that they need for now. Please look again soon."
      } else {
        "Nothing can be ordered straight away, but you can join a waiting list."
      }
    </p>
  }
  <ul class="cards">
    for offer in @front.on_offer { <OfferCard offer={offer}/> }
  </ul>
  if not @front.taking_requests.is_empty() {
    <hgroup>
      <h2>"Worth waiting for"</h2>
      <p>
        "Ask for one of these, and it becomes an order as soon as an apprentice has room for it."
      </p>
    </hgroup>
    <ul id="taking-requests" class="cards">
      for offer in @front.taking_requests { <OfferCard offer={offer} has_wait={true}/> }
    </ul>
  }
  <CollectionNote text={@collection}/>
}

view OfferCard(offer: Offer, has_wait: Bool = false) {
  <li class="card">
    <Picture drawing={offer.drawing}/>
    <h3>{offer.name}</h3>
    <p class="muted">{offer.description}</p>
    <footer>
      <span class="price">{euros(offer.price)}</span>
      <a
        class="button whole-card"
        href="/products/{offer.id}"
        aria-label={
          if has_wait { "Join the waiting list for {offer.name}" } else { "Order {offer.name}" }
        }
      >
        if has_wait { "Join the waiting list" } else { "Order" }
      </a>
    </footer>
  </li>
}

view ProductScreen(id: Text) at "/products/{id}" in Shell {
  live front = await Server.shop.front()
  live me = await Server.account.me()
  live has_wait = @front.taking_requests.any(it => it.id == id)
  live shown = @front.on_offer + @front.taking_requests

  <a href="/">"← All products"</a>
  if @shown.first_where(it => it.id == id) is some(offer) {
    <title>"{offer.name} · Made by Our Apprentices"</title>
    <div class="product">
      <Picture drawing={offer.drawing}/>
      <div class="stack">
        <h1>{offer.name}</h1>
        <p>{offer.description}</p>
        <p>
          <span class="price">{euros(offer.price)}</span> <span class="muted">
            " for the materials. The work is free."
          </span>
        </p>
        if @has_wait {
          <p class="alert">
            "Nobody can take this on just yet. Join the waiting list, and it becomes an order at this price when your turn comes."
          </p>
        }
        if @me is some(me) {
          <OrderForm offer={offer} has_wait={@has_wait} is_at_counter={me.role is :master}/>
        } else {
          <SignInForm
            title={if @has_wait { "Sign in to join the waiting list" } else { "Sign in to order" }}
          />
        }
      </div>
    </div>
  } else {
    <p class="empty">
      "This product isn't on offer now. It may come back when an apprentice needs the practice."
    </p>
  }
}

// One form serves for both, so the wishes stay if the benches fill up or clear meanwhile.
view OrderForm(offer: Offer, has_wait: Bool, is_at_counter: Bool) {
  live decision = calls.deciding_on(offer)

  <form
    on.submit={
      if has_wait {
        _ = await Server.shop.ask(@decision.seen, form)
        toasts.show("Thank you. You're on the waiting list.", kind: :success)
      } else {
        _ = await Server.shop.place(@decision.seen, form)
        toasts.show("Thank you. Your order is in the workshop.", kind: :success)
      }

      router.push("/orders")
    }
  >
    <label>
      "Any wishes?"
      <textarea name="wishes" rows="3"></textarea>
      <small>
        if is_at_counter {
          "If this is for someone at the counter, put their name and phone number here."
        } else {
          "Optional. The apprentice will read this, and do what they can."
        }
      </small>
    </label>
    <button class="primary">
      if has_wait { "Join the waiting list" } else { "Order for {euros(offer.price)}" }
    </button>
    <small class="muted">
      if has_wait {
        "We'll email you when it's in the workshop, and you pay when you collect it. You can withdraw while you wait."
      } else {
        "We'll email you when it's ready, and you pay when you collect it. You can cancel until the work begins."
      }
    </small>
  </form>
}
