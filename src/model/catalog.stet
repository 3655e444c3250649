// What the master lists. A form shows the message that follows each `where`.

pub type Name = Text
  where not it.is_blank() and it.char_count() <= 60, "Enter a name of up to 60 characters."

pub type Times = Int where 0 <= it <= 99, "Enter a number from 0 to 99."

// `target` is how many times each apprentice should practice it.
pub data Skill { name: Name, target: Times }
