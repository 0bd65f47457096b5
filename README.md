# The Baker's Salamander

A game about one falling curve of oven heat. Each dawn a fire salamander heats the bricks and goes to sleep, and you sell the cooling day: flatbread first, then loaves, custards and dried fruit. Every good year makes it larger, hotter and hungrier, until it's too warm for delicate baking even in its sleep. Five good years make it a legend.

It's a web page of HTML and SVG, written in Stet. Stet's pages are experimental, and this one has been tried only in Chromium.

    stet run --watch    # serves it, and prints its address
    stet test           # runs the tests, and with --scripts times Refit in Chromium
    stet prove          # proves the claims
    stet release        # writes the site to site/dist

## Playing

1. Choose the salamander's breakfast, which sets the heat at dawn.
2. Press **Add** on a recipe, or choose one and click a shelf. A shelf's name is a button, which puts it in at its best time there, even if that ruins it. Drag a tray to move it, or its right edge to change its time. The arrow keys, Shift with Left or Right, and Delete work too.
3. Watch the stars. Cold trays and the door steal heat from all that follows, and trays that move together share one opening. The door's row shows each loss at its time, with alternate quarters on two lines. Click it to let heat out on purpose.
4. **Light the oven,** and spend the profit next morning on recipes, walls, shelves, a loft and scales.

The chart has a band for the chosen recipe's range, unless that's off its top, and a dot for each of the selected tray's readings. The band's label moves up when the dots are in its way, and to the nearest clear place when a mark is. Each recipe has a mark where the curve passes the middle of its range. If one drop passes the middle and ends below the range, the mark is on that drop, at the middle's heat. A mark that would cover another moves sideways.

On a phone, the takings and Light the oven come straight after the selected tray's panel. The shelves' names and the degrees stay in view as the plan is swiped.

A tap or a click on a tray only selects it, and a press on the timeline doesn't make the page jump. A dragged tray goes as far as the finger or the mouse does, even if the page is scrolled under it.

Every click on a sack buys one, so long as the purse covers it. A double click on a recipe or a stage of building buys only one thing.

The game is saved in the browser after every change. If another tab has changed it since you last saw it, your change is refused, and the page says so and catches up. Saving has two limits: a browser that's killed can lose the last minute, and two tabs that save within milliseconds can lose one change.

Select a tray that isn't perfect, and it gets the first advice here that applies. One that's both too hot and too cool counts as whichever it misses by more, or as too hot in a tie.

| When | It's told |
|-|-|
| The sleeping glow is above its range, and there's no loft | to build a loft |
| The glow is above its range, and it's in the oven itself | to move to the loft |
| The heat at dawn is below its range | that today's oven is never hot enough |
| It's in the loft or the rafters, where the heat at dawn is below its range | to move into the oven |
| It's too hot, and is in from 6:00 to 18:00 | to feed the salamander less, or with no bundles to go in later and for less time |
| It's too hot, and comes out at 18:00 | to prop the door, or feed the salamander less if it has any bundles |
| It's too cool, and more than 112% baked | to come out sooner |
| It's too cool, and goes in at 6:00 | that it needs a hotter dawn, or an oven that loses less heat |
| It's underbaked, and comes out at 18:00 | to go in earlier, and stay longer |
| It's overbaked, comes out before 18:00, has its last reading above the middle of its range, and would be under 88% baked with a quarter less | to go in later |
| It's underbaked, goes in after 6:00, has its last reading at or below that middle, and would be over 112% baked with a quarter more | to go in earlier |
| It's too hot, too cool, overbaked or underbaked | to go in later, go in earlier, come out sooner or stay longer |

A quarter more or less goes by the percentage that the page would show, were no tray in the way. No time at all counts as 0%.

**Advice can still go in a circle,** since it looks only one step ahead. On the first day, with the door propped at 8:15, loaves from 7:45 to 9:00 are told to go in later, and from 8:00 to 9:15 to go in earlier.

### Batches

A tray's batch is every tray that goes in at the same time, whatever its recipe or end. The loft and rafters make their own batches, apart from the oven's.

The selected tray has a **Whole batch** switch, with the key B. It starts off, stays as it's left, and isn't saved. While it's on, the batch is outlined, and Earlier, Later, Shorter, Longer, Remove, their keys and dragging act on all of it, as one step of Undo. Its trays shift by the same number of quarters, and each keeps its space. Up and Down still move one tray.

Every tray has to stay between 6:00 and 18:00, last at least a quarter, and overlap no other. Earlier and Later hop to the nearest time that fits them all, and a button that can't act is disabled. A dragged batch waits where it last fitted, and picks up no trays on the way.

### Refit

**Refit** moves the plan's trays to suit today's heat, as one step of Undo, and says how many ended somewhere new and what that did to the takings. It runs only when it's pressed, and is disabled on an empty plan and once the oven is lit.

- Each round gives every tray a turn, in the order that they go in as the round begins, and then from the hearth upward. Rounds repeat until one moves nothing.
- A tray that's perfect at its turn is passed over. Any other first tries a move with its twins, which are the trays of its batch with the same recipe and end. If it has none, or they have no move, it tries one alone.
- A move gives those trays one start and one end, and free spaces that are all in the oven or all above it. They keep their order upward. It has to raise the day's takings, tip included, leave those trays unruined, and ruin no other that wasn't already.
- The move with the highest takings is taken. A tie goes to the earliest start, then the earliest end, then the lowest spaces.

### Baker's scales

The Builder's last card is **Baker's scales**, which has one stage and costs 250. From the moment that they're bought, the day's plan needs a quarter less of each ingredient than its trays' recipes add up to. That's what the bake uses, and the grocer sells only what the pantry lacks of it. A recipe's card still lists a tray's full ingredients.

Ingredients come in whole measures, so the day's need of each is rounded up: the scales save one measure in every full four. A plan whose recipes add up to 1, 2 or 3 needs them all, 4 needs 3, 5 needs 4, and 8 needs 6. No part of a measure is carried to another ingredient or another day.

## The rules that it keeps

The rules below are proved of the game's calculations, unless one of them panics or never ends. The proofs take the tables' prices and shares of heat as given. That the page draws the answers, and that each button asks for the right change, is only tested.

### Proved of the oven

- **Trays never exceed the oven's spaces.** Every tray is in a space that has been built, and no two share a space at once.
- **The heat only falls,** and the oven never goes below the salamander's sleeping glow. One more tray, or one more propped quarter, changes nothing before it and leaves no later moment warmer.
- **Cold trays and opened doors steal warmth.** Each loss is a share of the heat above the glow. As a quarter begins, each tray that goes in takes its share, and the door takes one if any of the oven's own trays go in or come out. A propped door takes 12% more. Then the walls take theirs. Each drop is those shares and no others, to within a degree.
- **A theft from a hot oven shows.** At 200° or more above the glow, the heat drops by at least a degree whenever trays go in. At 100° or more, it does whenever the door opens. Nearer the glow, a small theft may not show.
- **A tray is judged by the temperatures that it passed through.** It has one reading for each quarter hour inside, taken once that quarter's trays and door have had their shares. In the loft, a reading is 20° plus two fifths of the oven's heat above that. A reading misses only the walls' leak in that quarter, which is at most 5% of the heat above the glow, plus a degree.
- **A recipe on the menu has a mark whenever the curve passes the middle of its range,** at a heat within that range. Just where the mark goes is only tested.
- **A tray gets the best grade that it qualifies for** in the table below, or else is ruined. A recipe's time in the middle of its range makes a perfect tray, and half or twice that time ruins it. At other heats and times, working out the percentage baked is only tested.

| Grade | Every reading is | It's baked |
|-|-|-|
| Perfect | in its range | 88% to 112% |
| Good | within 12° of its range | 75% to 125% |
| Fair | within 28° of its range | 60% to 140% |

### Proved of the coins and the pantry

- **A tray earns its grade's share of the price,** or 30% of that if it's surplus, and never more than the price. A ruined tray earns nothing, and every other earns something. The tip is paid exactly when enough perfect trays of the ordered recipe are out in time. The day's takings are what its trays earn, plus the tip.
- **The best trays sell first.** Of a recipe's unruined trays, exactly those beyond its demand are surplus, and none of them has a better grade than one that isn't. Within a grade, the sooner out sells first, and then the one in the lower space. A ruined tray uses up no demand.
- **The order of adding never matters.** With the same trays and the same propped door, each tray earns the same, and so does the day.
- **The preview is the bake.** A bake pays exactly the previewed takings. It charges for the fuel and for the morning's groceries, which are whatever the plan needs and the pantry lacks. It leaves the oven and the plan as they were.
- **Each bake adds one line to the ledger,** with its day, takings and costs. Nothing else writes there, and no day is there twice.
- **Ingredients leave the pantry in whole measures, once.** A bake takes what its trays' recipes add up to, ruined or not. With the scales it takes three quarters of that, rounded up, so no tray is baked without one of its ingredients. A second bake that day is refused, and nothing else takes from the pantry.
- **The scales never make a day cost more, and change no heat, grade or takings.** That compares the same morning with and without them, and leaves out their own price.
- **A purchase costs its price and gives what was bought,** and changes nothing else. It's accepted exactly when it's morning, the thing is still for sale and the purse covers it. Every stage of building adds a space, cuts a loss of heat or saves ingredients.
- **Each new morning begins with enough for a full meal of oak,** and 20 coins more.

### Proved of planning and growing

- **In the morning, any valid plan or meal is accepted, and no other.** A plan's spaces have to be built and its recipes learned, even in a saved game. A meal has to be within the appetite.
- **The plan takes a new or moved tray exactly when no other is in the way.** Adding, moving or removing one, or propping or shutting the door, leaves the rest of the plan alone. Where **Add** puts a tray is only tested, and it offers none that would be ruined.
- **A batch moves whole or not at all, and no other tray moves with it.** Its trays' times all change by the same number of quarters, and each keeps its space. Earlier, Later, Shorter and Longer take the fewest quarters that fit them all, and fail only if none do. Removing a batch removes its trays and no others. How far a drag goes is only tested.
- **The same trays refit to the same plan,** whatever order they were added in, **and a second Refit changes nothing.**
- **Refit never lowers the takings, never ruins a tray that wasn't ruined, and changes nothing but the trays' times and spaces.** If it changes anything, the takings rise. This is checked against the preview on every call, and a refit that failed the check would panic and save nothing. That it finds the best moves, or any, is only tested.
- **Every tray that isn't perfect gets advice, within these limits.**
  - It never asks for anything before dawn or after dusk, or for less of a meal that has no bundles.
  - A tray that's more than 112% baked is never told to go in earlier, stay longer or have a hotter dawn. No other tray is told to come out sooner.
  - A tray isn't told to change its time if it's in an oven whose glow is too hot for it, or in a loft that's too cool for it even at dawn.
  - A tray is sent to the loft only if there is one. It's never sent to a loft or an oven that's too cool for it at dawn, or that the glow alone keeps too hot.
- **Whatever the bakery refuses changes nothing,** and nothing changes between a bake and bedtime.
- **The salamander grows after each good year and at no other time,** until its fifth age, when a good year makes it a legend. A year is good exactly when the ledger's takings for its four days reach the goal. Each time that it grows, its glow is warmer, its breakfast is larger, and on that breakfast the oven starts hotter than it did the day before.

### Proved of saving

These hold for every change that the page asks to save, including Undo and any button that's added later.

- **Each save is either one whole bake, or leaves the ledger alone and takes nothing from the pantry.** A bake turns a morning into its evening, pays by that morning's preview, and comes only from lighting the oven. An evening can only become the next morning, and the salamander grows only then, after a good year.
- **No save loses a recipe, a stage of building or the legend.** The purse grows only by a bake's takings, or by the neighbors' gift overnight.
- **Starting over is the one exception to those,** and comes only after a yes to a question. Which question is only tested.
- **Nothing is saved, even by starting over, until a check for a newer save has passed.** That the check compares the newest save with the bakery that the player saw is only tested.

These proofs rest on Stet's experimental model of a page, and stop at the browser's storage. That a change is stored as it was made, and read back, is only tested. Progress can still be lost to a killed browser, to two tabs that save at the same moment, or to a save that can't be read. And if the site is put back to a version from before the scales, its first save drops them, with no refund.

A save is checked as it's read. If its trays overlap, or use a space or a recipe that it hasn't got, or its meal is too large, or its ledger has a day twice or one that's still to be baked, or any number in it is above 1,000,000,000,000, the page says that it couldn't be read and starts a new bakery. The old text stays in the browser, under `bakery.unread`.

### Only tested

- The figures in the tables, such as prices, orders and the size of each share of heat. The tests try only some of them.
- Which advice a tray gets within the limits above, and its wording. Whether an overbaked or underbaked tray is told to move is compared with the preview of a quarter more and less, on drawn plans. Advice doesn't say if another tray is in the way, or promise that the tray can be made perfect.
- That a save with a number above 1,000,000,000,000 isn't read, and that one at that limit is, and can be baked.
- That a game that was saved before there were scales opens as it was, without them.
- That every order can be filled, and that the game can be won, but not without growing the bakery.
- That no figure on the door's row touches another, even with one in every quarter. That's measured in Chromium, at 390, 1021 and 1280 wide.
- That the chart's label stays on the chart, and covers no mark and none of the selected tray's dots. It's proved to keep 9% of the chart's height from every dot at 13:00 or later, and to be 4% below or 21% above every mark from 12:42 until just before 17:45. That this is room enough is measured in Chromium, for every recipe in several ovens, at 390 and 1280 wide.
- That Refit takes the turns and the moves that are described above. It's compared with a slow model that forecasts every move in every set of spaces.
- That sixty trays are refitted in under two seconds. That's timed in Chromium, where they take about a third of a second.
- That no recipe's mark covers another. They're proved to keep 5% of the chart's width or 14% of its height apart. That this is room enough is measured in Chromium, at 390 and 1280 wide.
- That a press on a tray selects it and moves nothing, and that a drag follows only the pointer. That's tried in Chromium, by mouse and emulated touch, in windows from 360 to 1280 wide that are scrolled to several places. No real phone has been tried.
- The order of the panels on a phone, and that the shelves' names and the degrees stay in view.
- That quick clicks on a sack all count, and that buying one doesn't move its button, even as the purse falls short of the day's costs. That's measured in Chromium, in windows from 320 to 1280 wide.
- All that the page draws, which change each button asks for, and its dragging, keys, Undo and saving.
- That the bake is the one on the screen, and happens once, through reloads, a drag that's under way, full storage, a second tab, or a tab that has missed another's saves.
- That a lit oven leaves nothing to undo or drop, that the selected tray exists, that a drag never adds, loses or replaces a tray, and that the day's show holds back no more than was paid. Every page test checks these after each event.

## Where the brief was silent

- A year is four market days, one in each season. It's good if its takings, before costs, reach the goal. A lean year can be tried again, and the game goes on after the legend.
- The salamander grows four times, and a fifth good year makes it a legend. It grows by the takings, however little it was fed.
- A tray has one reading as each quarter begins, and none as it comes out. So it misses what the walls leak in its last quarter, and in winter a perfect tray can come out 11° below its range.
- Nothing forces the order of the recipes except the heat that they need.
- The village buys a recipe's best trays first, whenever they come out: perfect, then good, then fair. Within a grade, the one that comes out sooner goes first. If they come out together, the order is hearth, low shelf, mid shelf, top shelf, loft, rafters. Those beyond the day's demand are surplus. A ruined tray earns nothing, uses up no demand and isn't surplus.
- An evening that was saved under older rules keeps its pay. Its trays and the receipt's lines show what they'd earn now, and the receipt says so if they add up to something else.
- Whatever the pantry lacks is bought as the oven is lit, and has to be affordable then. The whole day is settled at that moment, so skipping it or reloading changes nothing.
- When advice tries a quarter more, a tray that's in the way is left out altogether, along with the heat that it would steal.
- A save that's been edited to just under 1,000,000,000,000 can be played past that limit. The bake pays in full and the game goes on, but after a reload the save counts as one that can't be read.
- The "coins short" line says "Use less fuel, or bake fewer trays" even with no bundles.
- The plan is kept for the next day. When the salamander grows, its breakfast grows to fill it. It's hungrier, so its old breakfast may give a cooler dawn: on four bundles of oak, a kindler gives 311° and a hatchling 330°.
- A tray that's still being dragged as the oven is lit is baked where it's shown. Any other change to the plan calls off the drag.
- A dragged batch stops at dawn, at dusk and at a quarter's length, as soon as any of its trays does, however far the pointer has gone. With Whole batch on, a drag never changes a tray's space, even if it's alone in its batch.
- B works wherever the focus is, so long as the switch is showing. Flipping the switch or pressing Refit calls off a drag. Once the oven is lit, no batch is outlined.
- For Refit, a plan with no trays is empty even if the door is propped. It never props or shuts the door.
- Overnight, the neighbors make a small purse up to ten coins for each bundle of its appetite.

## The code

In site/src, rules/ has the plain functions and their claims, state/ has the page's vars, and views/ draws them. Start at rules/bakery.stet, and see rules/saving.stet for how a save is read. Refit's rounds are in rules/refit.stet, and its search is in rules/moves.stet. The claims on every handler are at the top of app.stet, and rules/turn.stet says what a save may do. views/still_page.stet keeps the timeline still under a press.

The page uses Stet's look, icons, dialogs, toasts, tabs, tooltips, undo, shortcuts and data table. It leaves out extra/sortable, since a tray is placed at a time and isn't a row in an order. Only B goes through widgets/shortcuts, since the other keys belong to the tray or the door that has the focus.
