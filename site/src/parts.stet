// Small pieces that several screens draw.
import icons { Icon }
import locale
import ../../src/model/catalog { Euros }

pub fn euros(amount: Euros) -> Text { locale.money(amount, "EUR") }

pub view SkillBadges(names: [Text]) {
  <p class="badges">
    for i, name in names key i { <span class="badge">{name}</span> }
  </p>
}

pub view CollectionNote(text: Str) {
  if not text.is_blank() {
    <p class="collection"><Icon name={icons.map_pin}/><span>{text}</span></p>
  }
}
