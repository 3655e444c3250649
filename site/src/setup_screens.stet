// The checklist for opening the shop, and the screen that says where orders are collected.
import editing { Draft }
import icons { Icon }
import widgets/toasts
import ../../src/setup
import ../../src/skills
import ./catalog_layout { Catalog }

// It goes away once everything is done.
pub view Checklist(has_products: Bool, has_apprentices: Bool) {
  live skill_list = Server.skills.list()
  live collection = Server.setup.collection()

  has_skills = not (@skill_list else return).is_empty()
  has_collection = not (@collection else return).is_blank()

  if not (has_skills and has_products and has_apprentices and has_collection) {
    <div class="card stack checklist">
      <h2>"Open your shop"</h2>
      <ol>
        <Chore is_done={has_skills} to="/catalog/skills">"List the skills that you teach"</Chore>
        <Chore is_done={has_products} to="/catalog">"List the products that exercise them"</Chore>
        <Chore is_done={has_apprentices} to="/people">"Invite your apprentices"</Chore>
        <Chore is_done={has_collection} to="/catalog/collection">"Say where to collect"</Chore>
      </ol>
      if not has_skills {
        <div class="row">
          <button class="primary" on.click={await Server.setup.add_suggested_catalog()}>
            "Start with a suggested catalog"
          </button>
          <span class="muted">
            "It has a joiner's first skills and products, and you can change them all."
          </span>
        </div>
      }
    </div>
  }
}

view Chore(is_done: Bool, to: Href, children: view()) {
  <li class.done={is_done}>
    <Icon name={if is_done { icons.circle_check } else { icons.circle }}/>
    <a href={to}>children()</a>
    if is_done { <span class="sr-only">"Done"</span> }
  </li>
}

view CollectionScreen() at "/catalog/collection" in Catalog {
  live collection = await Server.setup.collection()
  var draft = Draft.of(@collection)

  <form
    edits={edit @draft}
    key={1}
    on.submit={
      await Server.setup.set_collection(form)
      toasts.show("Saved.", kind: :success)
    }
  >
    <label>
      "Where and when customers collect their orders"
      <textarea
        rows="3"
        value={edit @draft}
        placeholder="The workshop's address, hours and phone number"
      ></textarea>
    </label>
    <p class="muted">
      "Anyone can read this in the shop, and customers are reminded of it when a piece is ready."
    </p>
    <footer><button class="primary">"Save"</button></footer>
  </form>
}
