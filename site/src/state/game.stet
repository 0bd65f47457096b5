// The saved game. Every change goes through the bakery's own rules.
import storage
import ../rules/bakery { Bakery }

live saved = storage.slot("bakery", Bakery())

pub live bakery = @saved.value
