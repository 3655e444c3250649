// The tabs over the master's catalog. Each has an address of its own.
import router
import widgets/tabs
import ./layout { Heading, Shell }

table Tab    | label: Str   | address: Href {
  products   | "Products"   | "/catalog"
  skills     | "Skills"     | "/catalog/skills"
  collection | "Collection" | "/catalog/collection"
}

pub view Catalog(children: view()) in Shell {
  live selected = Tab.from_name(router.segments().last() else "") else :products

  <Heading title="Catalog" note="What the workshop makes, and what there is to learn from it."/>
  <tabs.Tabs
    id="catalog"
    aria-label="Catalog"
    items={Tab.all}
    selected={@selected}
    on.select={router.push(value.address)}
  >
    view label(tab) { {tab.label} }
  </tabs.Tabs>
  <tabs.Panel id="catalog" class="stack">children()</tabs.Panel>
}
