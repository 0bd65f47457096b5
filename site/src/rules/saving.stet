// Reads a saved game, which may have been edited by hand.
import json
import ./bakery { Bakery }

// No game gets near this, and it leaves room for any sum that a day adds to it.
const largest_number = 1_000_000_000_000.0

pub fn read_save(text: Str) -> Bakery? {
  // These options take all that the decoder does.
  options = json.Options { allow_duplicates: true, keep_deeper_raw: true }
  document = json.parse_with(text, options) catch _ { return none }
  if has_huge_number(document.root()) { none } else { json.try_decode<Bakery>(text) }
}

// The parser limits the depth.
fn has_huge_number(node: json.Node) -> Bool {
  match node.value() {
    :number(digits) => not (digits.to_float() is some(number) and number <= largest_number)
    :list(items) => items.any(has_huge_number)
    :object(members) => members.list().any(member => has_huge_number(member.value))
    else => false
  }
}
