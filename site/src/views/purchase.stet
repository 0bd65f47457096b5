import ../state/game
import ./coins { Coins }

// A purchase often brings the next thing for sale under the pointer, so the second click of a
// double click is ignored, unless the same thing can be bought again.
pub view BuyButton(verb: Str, item: Str, price: Int, is_repeatable: Bool = false, on.buy) {
  <button
    class="small"
    aria-label="{verb} {item} for {price}"
    disabled={game.bakery.is_baked or price > game.bakery.coins}
    on.click={if is_repeatable or event.click_count < 2 { on.buy() }}
  >
    {verb} <Coins amount={price}/>
  </button>
}
