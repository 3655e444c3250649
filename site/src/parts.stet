// Small pieces that several screens draw.
import locale
import ../../src/model/catalog { Euros }

pub fn euros(amount: Euros) -> Text { locale.money(amount, "EUR") }

pub view SkillBadges(names: [Text]) {
  <p class="badges">
    for i, name in names key i { <span class="badge">{name}</span> }
  </p>
}
