// The saved game. Every change goes through the bakery's own rules.
import storage
import widgets/toasts
import ../rules/bakery { Bakery, Refusal }

// This counts the times that another tab has changed the game.
pub var outside_changes = 0

live saved = storage.slot("bakery", Bakery(), on.outside_change: @outside_changes += 1)

pub live bakery = @saved.value
pub live is_unreadable = @saved.is_unreadable

// Returns false, and says why, if the bakery refuses.
pub fn change(make_change: pure fn(edit Bakery) fails Refusal) -> ignorable Bool {
  @saved.change(make_change) catch refusal {
    toasts.show(refusal.reason)
    return false
  }

  true
}

pub fn start_over() { @saved.set(Bakery()) }
