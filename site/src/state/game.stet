// The saved game. Every change goes through the bakery's own rules.
import storage
import widgets/toasts
import ../rules/bakery { Bakery, Refusal }
import ../rules/saving { read_save }
import ../rules/turn { replace_if_unchanged }

// This counts the times that another tab has changed the game.
pub var outside_changes = 0

live saved =
  storage.slot("bakery", Bakery(), from_text: read_save, on.outside_change: @outside_changes += 1)

pub live bakery = @saved.value
pub live is_unreadable = @saved.is_unreadable

// Returns false, and says why, if the bakery refuses.
pub fn change(make_change: pure fn(edit Bakery) fails Refusal) -> ignorable Bool {
  change_as_seen(copy @bakery, make_change)
}

// A player decides by the bakery that they saw, so this refuses if another tab has changed it
// since. A tab that was frozen may not have heard of that yet.
pub fn change_as_seen(
  seen: Bakery,
  make_change: pure fn(edit Bakery) fails Refusal,
) -> ignorable Bool {
  var changed = copy seen
  {
    make_change(edit changed)
    save(seen, changed)
  } catch refusal {
    toasts.show(refusal.reason)
    return false
  }

  true
}

fn save(seen: Bakery, changed: Bakery) {
  @saved.change(newest => replace_if_unchanged(edit newest, seen, changed))
}

// Like any other change, this is refused unless the bakery is still the one that was seen.
pub fn start_over(seen: Bakery) {
  @saved.change(newest => replace_if_unchanged(edit newest, seen, Bakery())) catch refusal {
    toasts.show(refusal.reason)
  }
}
