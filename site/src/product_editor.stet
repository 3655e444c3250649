// The screens where the master adds a product or edits one.
import calls
import editing { Draft }
import router
import widgets/dialog
import ../../src/model/catalog { Drawing, Euros, Price }
import ../../src/products { ProductDetails }
import ../../src/skills { ListedSkill }
import ./drawings { Picture }
import ./layout { Field, Heading, Shell }

view NewProduct() at "/catalog/new" in Shell {
  live skills = await Server.skills.list()
  var draft = Draft<ProductDetails>.blank()

  <Heading title="Add a product"/>
  <form
    class="card product-form"
    edits={edit @draft}
    key={1}
    on.submit={
      _ = await Server.products.add(form)
      router.push("/catalog")
    }
  >
    <ProductFields product={edit @draft} skills={@skills}/>
  </form>
}

view EditProduct(id: Text) at "/catalog/products/{id}" in Shell {
  live skills = await Server.skills.list()
  live product = await Server.products.one(id)
  live decision = calls.deciding_on(@product)
  var draft = Draft.of(@product)

  <Heading title={@product.name} note="Changes don't affect the orders that have been placed.">
    <button
      class="ghost"
      on.click={
        detail = "The orders that have been placed for it will stay. Any waiting requests will be declined."
        if await dialog.confirm("Remove {@product.name}?", detail, "Remove", is_destructive: true) {
          await Server.products.remove(id, @decision.seen)
          router.push("/catalog")
        }
      }
    >
      "Remove product"
    </button>
  </Heading>
  <form
    class="card product-form"
    edits={edit @draft}
    key={id}
    on.submit={
      await Server.products.update(id, form)
      router.push("/catalog")
    }
  >
    <ProductFields product={edit @draft} skills={@skills}/>
  </form>
}

view ProductFields(edit product: Draft<ProductDetails>, skills: [ListedSkill]) {
  // A German writes 18,50, and their phone's keypad has no point.
  live typed_price = @product.price.text().trim().replace(",", ".")

  // So either mark is a decimal one, and 1.250 or 1,250 would be read as 1.25.
  live may_mean_thousands = (@typed_price.cut('.').1 else "").size > 2

  fn accept_comma() {
    if @may_mean_thousands { return }
    amount = Euros.read(@typed_price) else return
    @product.price.set(Price.of(amount) else return)
  }

  // A skill that has been removed has no box any more, so nobody could untick it.
  task forget_removed_skills {
    restart on skills

    @product.skills.retain(id => skills.any(row => row.id == id.text()))
  }

  <div class="columns">
    <Field label="Name" value={edit @product.name} required/>
    <Field
      label="Cost of materials in euros"
      inputmode="decimal"
      value={edit @product.price}
      on.change={accept_comma()}
      form-problem={if @may_mean_thousands { "Enter a plain price, such as 1250 or 18,50." }}
      required
    />
  </div>
  <label>
    "Description"
    <textarea
      value={edit @product.description}
      placeholder="The wood, the size and the finish"
    ></textarea>
  </label>
  <fieldset class="skill-choices">
    <legend>"Skills that it exercises"</legend>
    if skills.is_empty() {
      <a href="/catalog/skills">"Add the workshop's skills first."</a>
    }
    for row in skills {
      <label>
        <input type="checkbox" value={row.id} checked={edit @product.skills}/>{row.skill.name}
      </label>
    }
  </fieldset>
  <fieldset class="drawing-choices">
    <legend>"Drawing"</legend>
    for drawing in Drawing.all key drawing {
      <label>
        <Picture drawing={drawing}/>
        <input type="radio" value={drawing} checked={edit @product.drawing}/>
        {drawings.label(drawing)}
      </label>
    }
  </fieldset>
  <label>
    <input type="checkbox" role="switch" checked={edit @product.is_listed}/>
    "Offer it whenever someone needs the practice"
  </label>
  if @product.is_listed.value() == false {
    <p class="muted">
      "Any requests that are waiting for it will be declined, and their customers mailed."
    </p>
  }
  <footer>
    <button class="primary">"Save"</button>
    <button type="button" on.click={router.push("/catalog")}>"Cancel"</button>
  </footer>
}
