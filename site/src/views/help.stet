import icons { Icon }
import widgets/dialog
import ../rules/judging { Grade }
import ../rules/market { surplus_percent }
import ../state/game
import ../state/planner

var is_open = false

action start_over() {
  skip if running

  @is_open = false
  seen = copy game.bakery
  detail = "This bakery and its salamander will be gone for good."
  if await dialog.confirm(
    "Start a new bakery?",
    detail: detail,
    accept: "Start over",
    is_destructive: true,
  ) {
    game.start_over(seen)
    planner.forget()
  }
}

pub view Help() {
  <button class="ghost small" on.click={@is_open = true}>
    <Icon name={icons.book_open}/>"How to play"
  </button>
  if @is_open {
    <dialog.Dialog aria-label="How to play" class="help" on.close={@is_open = false}>
      <h2 tabindex="-1" autofocus>"One fire, and a whole day to spend it"</h2>
      <Instructions/>
      <footer>
        <button class="ghost" on.click={start_over()}>"New bakery…"</button>
        <button class="primary" on.click={@is_open = false}>"Back to the oven"</button>
      </footer>
    </dialog.Dialog>
  }
}

view Instructions() {
  <p>
    <b>"Feed the salamander. "</b>
    "It heats the bricks at dawn and goes to sleep. From then on, the oven only cools."
  </p>
  <p>
    <b>"Fill the shelves, hottest recipes first. "</b>
    "Every cold tray and every opening of the door steals heat from all that comes after. "
    "To lose heat on purpose, click the door’s row and prop it open."
  </p>
  <p>
    <b>"Trust the stars. "</b>
    "A perfect tray stays in its range, and ends within {Grade.perfect.slack} points of 100% baked. "
    "Two stars earn {Grade.good.pay}% of the price, and one earns {Grade.fair.pay}%. "
    "A ruined tray earns nothing, and still uses its ingredients. "
    "The village buys a recipe’s best trays first, whenever they come out. "
    "Within a grade, the one that’s out sooner goes first, and then the one in the lower space. "
    "Striped trays are more than the village wants, and get {surplus_percent}% of what they would have."
  </p>
  <p>
    <b>"Move trays by the batch. "</b>
    "A batch is every tray that goes in at the same time, and the loft and rafters make their own. "
    "Select a tray and switch on Whole batch, and they all move, stretch or are removed together, each in its own space. "
    "Up and Down still move one tray."
  </p>
  <p>
    <b>"When the heat changes, press Refit. "</b>
    "It moves trays that aren’t perfect to the times and spaces that earn the most, one move after another. "
    "It never lowers the takings or ruins a tray, and one Undo takes it all back."
  </p>
  <p>
    <b>"Grow. "</b>
    "A year has four market days. If their takings reach the goal, the salamander gets larger, hotter and hungrier, "
    "and you’ll need new recipes and a better building. Five good years make it a legend."
  </p>
  <p>
    <b>"With a keyboard, "</b>
    "press Add, or a shelf’s name to put the chosen recipe there. "
    "Tab to a tray. The arrows move it, Shift with Left or Right changes its time, and Delete removes it. "
    "B switches Whole batch on and off."
  </p>
}
