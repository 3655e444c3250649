// The master's products.
import icons { Icon }
import ../../src/products { ListedProduct }
import ./catalog_layout { Catalog }
import ./drawings { Picture }
import ./parts { euros, SkillBadges }

view ProductsScreen() at "/catalog" in Catalog {
  live listed = await Server.products.list()

  <div class="row">
    <p class="muted">
      "The shop offers a product only while an apprentice needs the practice and has room."
    </p>
    <a class="button primary end" href="/catalog/new"><Icon name={icons.plus}/>"Add a product"</a>
  </div>
  if @listed.is_empty() {
    <p class="empty">
      "No products yet. List the skills first, and then the products that exercise them."
    </p>
  }
  <ul class="cards">
    for product in @listed { <ProductCard product={product}/> }
  </ul>
}

view ProductCard(product: ListedProduct) {
  live details = product.details

  <li class="card">
    <Picture drawing={@details.drawing}/>
    <h2>{@details.name}</h2>
    <SkillBadges names={product.skill_names}/>
    <Availability product={product}/>
    <footer>
      <span class="price">{euros(@details.price)}</span>
      <a class="button" href="/catalog/products/{product.id}" aria-label="Edit {@details.name}">
        "Edit"
      </a>
    </footer>
  </li>
}

view Availability(product: ListedProduct) {
  <div class="availability">
    if not product.details.is_listed {
      <p class="status">"Not listed"</p>
    } else if product.proposal is some(next) {
      <p class="status success">
        "On offer for {next.orders_left.with_noun("more order", "more orders")}"
      </p>
      <p class="muted">
        "Proposed next: {next.apprentice}, with {next.gain.with_noun("unmet skill", "unmet skills")}"
      </p>
    } else if product.availability is :takes_requests {
      <p class="status warning">"Taking requests"</p>
      <p class="muted">"Nobody who needs this practice has room."</p>
    } else {
      <p class="status">"Closed"</p>
      <p class="muted">
        if product.availability is :spoken_for {
          "The waiting list has spoken for this practice."
        } else {
          "Nobody who is taking orders needs this practice."
        }
      </p>
    }
    if product.waiting > 0 {
      <p class="waiting">"{product.waiting.with_noun("request", "requests")} waiting"</p>
    }
  </div>
}
