// The saved game. Every change goes through the bakery's own rules.
import storage
import widgets/toasts
import ../rules/bakery { Bakery, Refusal }

live saved = storage.slot("bakery", Bakery())

pub live bakery = @saved.value

// Returns false, and says why, if the bakery refuses.
pub fn change(make_change: pure fn(edit Bakery) fails Refusal) -> ignorable Bool {
  @saved.change(make_change) catch refusal {
    toasts.show(refusal.reason)
    return false
  }

  true
}
