// What the master lists. A form shows the message that follows each `where`.

pub type Name = Text
  where not it.is_blank() and it.char_count() <= 60, "Enter a name of up to 60 characters."

pub type Times = Int where 0 <= it <= 99, "Enter a number from 0 to 99."

// The most pieces that an apprentice should have in their queue.
pub type Limit = Int where 1 <= it <= 20, "Enter a number from 1 to 20."

// `target` is how many times each apprentice should practice it.
pub data Skill { name: Name, target: Times }

pub type Description = Text where it.char_count() <= 300, "Keep the description to 300 characters."

pub type Euros = Decimal(2)
pub type Price = Euros where 0 <= it <= 10_000, "Enter a price from 0 to 10000 euros."

// A skill that was listed twice would count twice.
pub type SkillIds = List<Text>
  where 1 <= it.size <= 50 and Set.of(it).size == it.size, "Choose from 1 to 50 different skills."

pub type Drawing = stool | box | shelf | bench | board | frame | tote | side_table

// A product that isn't listed is never offered, whoever needs the practice.
pub data Product {
  name: Name,
  description: Description,
  drawing: Drawing,
  price: Price,
  skills: SkillIds,
  is_listed: Bool,
}
