// What both the mail and the page say.

pub const unlisted_reason = "The workshop has taken this product out of the shop."
