# The Baker's Salamander

This is a game about one falling curve of oven heat. Each dawn a fire salamander heats the bricks and goes to sleep, and you sell the cooling day: flatbread first, then loaves, custards and dried fruit. Every good year makes the salamander larger, hotter and hungrier, until it's too warm for delicate baking even in its sleep. Your menu and your building have to grow with it, and five good years make it a legend.

## Start it

The game is a web page of HTML and SVG, written in Stet. Run this in the project's folder, and open the address that it prints.

    stet run --watch

## Play one day

A new game has 70 coins and a sack of flour. The salamander's breakfast sets the heat at dawn, and its four bundles of oak give 330°.

1. On the Menu, press **Add** twice on flatbread, twice on loaves and twice on custards. Each tray goes in when the oven has cooled enough for it.
2. Look at the stars. All six trays are perfect, and the miller's order shows 2/2.
3. Read what the plan will earn. The takings are 121, the fuel -16, the groceries -8 and the profit 97.
4. Press **Light the oven,** and then **Skip to dusk.** The purse has 167.
5. Press **On to summer.** In the morning you can spend the profit on recipes, walls, shelves, a loft and more.

To earn more, move the trays yourself. Drag a tray to move it, or drag its right edge to change its time. Cold trays and the door steal heat from all that follows, so it pays to put trays in together. If a tray isn't perfect, select it for advice.

## What is proved, and what is only tested

The game's calculations are proved for every input.

- Trays never exceed the oven's spaces, and the heat only falls.
- Each tray is judged by the temperatures that it passed through, and a bake pays exactly what the preview showed.
- Ingredients leave the pantry in whole measures, once, even if a tray is ruined.
- No save makes up coins, or loses a recipe or a stage of building, unless you start over.

All that the page draws is only tested, and so are the dragging, the keys, Undo, which change each button asks for, and that a save is stored and read back. The proofs take the tables' prices, orders and shares of heat as given, and the tests try only some of them. Tests also show that every order can be filled, and that the game can be won, but not without growing the bakery.

Below, **each rule with a bullet is proved, and all the rest are only tested.** A proof says nothing of a calculation that panics or never ends.

## The rules

### The oven's heat

- **Trays never exceed the oven's spaces.** Every tray is in a space that has been built, and no two share a space at once.
- **The heat only falls,** and never below the salamander's sleeping glow. One more tray, or one more propped quarter hour, changes nothing before it and leaves no later moment warmer.
- **Each loss is a share of the heat above the glow.** As a quarter begins, each tray that goes in takes its share, and the door takes one if any of the oven's own trays go in or come out. A propped door takes 12% more, and then the walls take theirs. Each drop is those shares and no others, to within a degree.
- **A theft from a hot oven shows.** At 200° or more above the glow, the heat drops by at least a degree whenever trays go in. At 100° or more, it does whenever the door opens. Nearer the glow, a small theft may not show.

Click the door's row to prop the door, and let heat out on purpose. Nothing forces the order of the recipes except the heat that they need.

### Grades

- **A tray has one reading for each quarter inside,** taken once that quarter's trays and door have had their shares. In the loft, a reading is 20° plus two fifths of the oven's heat above that. A reading misses only the walls' leak in that quarter, which is at most 5% of the heat above the glow, plus a degree.
- **A tray gets the best grade that it qualifies for** in this table, or else is ruined. A recipe's time in the middle of its range makes a perfect tray, and half or twice that time ruins it.

| Grade | Every reading is | It's baked |
|-|-|-|
| Perfect | in its range | 88% to 112% |
| Good | within 12° of its range | 75% to 125% |
| Fair | within 28° of its range | 60% to 140% |

At other heats and times, the percentage baked is only tested. A tray has no reading as it comes out, so in winter a perfect one can come out 11° below its range.

### Selling

- **The best trays sell first,** whenever they come out. Within a grade, the sooner out sells first, and then the one in the lower space: hearth, low shelf, mid shelf, top shelf, loft, rafters. Of a recipe's unruined trays, exactly those beyond the day's demand are surplus.
- **A tray earns its grade's share of the price,** or 30% of that if it's surplus, and never more than the price. Every unruined tray earns something. A ruined one earns nothing, uses up no demand and isn't surplus.
- **The takings are what the trays earn, plus the tip.** The tip is paid exactly when enough perfect trays of the ordered recipe are out in time.
- **The order of adding never matters.** With the same trays and the same propped door, each tray earns the same, and so does the day.

### Baking and buying

- **The preview is the bake.** A bake pays exactly the previewed takings, and changes neither the oven nor the plan. It charges for the fuel and for whatever the plan needs and the pantry lacks, and the purse has to cover those first.
- **Ingredients leave the pantry in whole measures, once.** A bake takes what its trays' recipes add up to, ruined or not, less what any scales save. Nothing else takes from the pantry.
- **Each bake adds one line to the ledger,** with its day, takings and costs. Nothing else writes there, and no day is there twice.
- **Whatever the bakery refuses changes nothing.** It refuses a second bake that day, and nothing changes between a bake and bedtime.
- **A purchase costs its price and gives what was bought,** and changes nothing else. It's accepted exactly when it's morning, the thing is still for sale and the purse covers it. Every stage of building adds a space, cuts a loss of heat or saves ingredients.

The whole day is settled as the oven is lit, so skipping it or reloading changes nothing. Every click on a sack buys one, but a double click on a recipe or a stage of building buys only one thing.

### Baker's scales

The scales are the Builder's last card, with one stage that costs 250. A recipe's card lists a tray's full ingredients, with or without them.

- **Once they're bought, a day needs three quarters of each ingredient, rounded up.** So a plan whose recipes add up to 1, 2 or 3 measures needs them all, 4 needs 3, 5 needs 4, and 8 needs 6. No tray is baked without one of its ingredients, and no part of a measure is carried to another ingredient or another day.
- **They never make a day cost more, and change no heat, grade or takings.** That compares the same morning with and without them, and leaves out their own price.

### Days and years

- **A year is four market days, one in each season.** It's good exactly when the ledger's takings for those days, before costs, reach the goal, however little the salamander was fed.
- **The salamander grows after each good year, and at no other time.** It grows four times, and a fifth good year makes it a legend. Each time, its glow is warmer and its breakfast grows to fill it, and on that breakfast the oven starts hotter than it did the day before.
- **Overnight, the plan is kept, and the neighbors make a small purse up** to ten coins for each bundle of the salamander's appetite. So each morning begins with enough for a full meal of oak, and 20 coins more.

A lean year can be tried again, and the game goes on after the legend. A grown salamander's old breakfast may give a cooler dawn: on four bundles of oak, a kindler gives 311° and a hatchling 330°.

### Planning

- **In the morning, any valid plan or meal is accepted, and no other.** A plan's spaces have to be built and its recipes learned. A meal has to be within the appetite.
- **The plan takes a new or moved tray exactly when no other is in the way.** Adding, moving or removing one, or propping or shutting the door, leaves the rest of the plan alone.

**Add** finds a tray a place, and offers none where it would be ruined. You can also choose a recipe and click a shelf. A shelf's name is a button, which puts the recipe in at its best time there, even if that ruins it. When a tray has the focus, the arrow keys move it, Shift with Left or Right changes its time, and Delete removes it.

A tap or a click on a tray only selects it, and a press on the timeline doesn't make the page jump. A dragged tray goes as far as the pointer does, even if the page is scrolled under it. If the oven is lit during a drag, the tray is baked where it's shown. Any other change to the plan calls off the drag, as does pressing Refit or flipping Whole batch.

### Batches

A tray's batch is every tray that goes in at the same time, whatever its recipe or end. The loft and rafters make their own batches, apart from the oven's.

The selected tray has a **Whole batch** switch. The key B flips it wherever the focus is, so long as it's showing. It starts off, stays as it's left, and isn't saved. While it's on, the batch is outlined until the oven is lit. Earlier, Later, Shorter, Longer, Remove, their keys and dragging then act on all of it, as one step of Undo, but Up and Down move only one tray. A button that can't act is disabled.

- **A batch moves whole or not at all, and no other tray moves with it.** Its trays' times all change by the same number of quarters, and each keeps its space. Each has to stay between 6:00 and 18:00, last at least a quarter, and overlap no other.
- **Earlier, Later, Shorter and Longer take the fewest quarters that fit them all,** hopping over any trays in the way, and fail only if none do. Removing a batch removes its trays and no others.

A dragged batch stops at dawn, at dusk and at a quarter's length, as soon as any of its trays does. If another tray is in the way, it waits where it last fitted. It picks up no trays on the way, and even a batch of one keeps its space.

### Refit

**Refit** moves the plan's trays to suit today's heat, as one step of Undo. It says how many ended somewhere new, and what that did to the takings. It runs only when it's pressed, and is disabled once the oven is lit or if there are no trays, even with the door propped.

- **The same trays refit to the same plan,** whatever order they were added in, and a second Refit changes nothing. It never props or shuts the door.
- **Refit changes only the trays' times and spaces, and ruins no tray that wasn't ruined.** If it changes anything, the takings rise. This is checked against the preview on every call, and a refit that failed the check would panic and save nothing.

That it finds the best moves, or any, is only tested. It's compared with a slow model that forecasts every move in every set of spaces, by these steps.

1. Each round gives every tray a turn, in the order that they go in as the round begins, and then from the hearth upward. Rounds repeat until one moves nothing.
2. A tray that's perfect at its turn is passed over. Any other first tries a move with its twins, which are the trays of its batch with the same recipe and end. If it has none, or they have no move, it tries one alone.
3. A move gives those trays one start and one end, and free spaces that are all in the oven or all above it. They keep their order upward. It has to raise the day's takings, tip included, leave those trays unruined, and ruin no other that wasn't already.
4. The move with the highest takings is taken. A tie goes to the earliest start, then the earliest end, then the lowest spaces.

Sixty trays have to be refitted in under two seconds. In Chromium they take about a third of a second.

### Advice

A selected tray that isn't perfect gets the first advice here that applies. One that's both too hot and too cool counts as whichever it misses by more, or as too hot in a tie.

| When | It's told |
|-|-|
| The sleeping glow is above its range, and there's no loft | to build a loft |
| The glow is above its range, and it's in the oven itself | to move to the loft |
| The heat at dawn is below its range | that today's oven is never hot enough |
| It's in the loft or the rafters, where the heat at dawn is below its range | to move into the oven |
| It's too hot, and is in from 6:00 to 18:00 | to feed the salamander less, or with no bundles to go in later and for less time |
| It's too hot, and comes out at 18:00 | to prop the door, or feed the salamander less if it has any bundles |
| It's too cool, and more than 112% baked | to come out sooner |
| It's too cool, and goes in at 6:00 | that it needs a hotter dawn, or an oven that loses less heat |
| It's underbaked, and comes out at 18:00 | to go in earlier, and stay longer |
| It's overbaked, comes out before 18:00, has its last reading above the middle of its range, and would be under 88% baked with a quarter less | to go in later |
| It's underbaked, goes in after 6:00, has its last reading at or below that middle, and would be over 112% baked with a quarter more | to go in earlier |
| It's too hot, too cool, overbaked or underbaked | to go in later, go in earlier, come out sooner or stay longer |

A quarter more or less goes by the percentage that the page would show, and no time at all counts as 0%. A tray that's in the way is left out of that, along with the heat that it would steal. Tests compare this with the preview on drawn plans. The choice of advice and its wording are only tested, but these limits are proved.

- **Every tray that isn't perfect gets advice.** It never asks for anything before dawn or after dusk, or for less of a meal that has no bundles.
- **A tray that's more than 112% baked** is never told to go in earlier, stay longer or have a hotter dawn. No other tray is told to come out sooner.
- **A tray isn't told to change its time** if it's in an oven whose glow is too hot for it, or in a loft that's too cool for it even at dawn.
- **A tray is sent to the loft only if there is one.** It's never sent to a loft or an oven that's too cool for it at dawn, or that the glow alone keeps too hot.

### The chart and the page

The chart has a labeled band for the chosen recipe's range, unless that's off its top, and a dot for each of the selected tray's readings. Each recipe has a mark where the curve passes the middle of its range. If one drop passes the middle and ends below the range, the mark is on that drop, at the middle's heat. A mark that would cover another moves sideways. The label stays on the chart, and moves up when dots are in its way, or to the nearest clear place when a mark is.

- **A recipe on the menu has a mark whenever the curve passes the middle of its range,** at a heat within that range. Marks keep 5% of the chart's width or 14% of its height apart.
- **The label keeps 9% of the chart's height from every dot** at 13:00 or later. It's at least 4% below or 21% above every mark from 12:42 until just before 17:45.

That's room enough for no mark to cover another, and for the label to cover no mark or dot. This is measured in Chromium at 390 and 1280 wide, for every recipe in several ovens.

The door's row shows each loss at its time, with alternate quarters on two lines. No figure there touches another, even with one in every quarter, as is measured at 390, 1021 and 1280 wide.

On a phone, the takings and Light the oven come straight after the selected tray's panel. The shelves' names and the degrees stay in view as the plan is swiped. Buying a sack doesn't move its button, even as the purse falls short of the day's costs, as is measured from 320 to 1280 wide.

### Saving

The game is saved in the browser after every change. If another tab has changed it since you last saw it, your change is refused, and the page says so and catches up.

These rules hold for every change that the page asks to save, including Undo and any button that's added later. Their proofs rest on Stet's experimental model of a page, and stop at the browser's storage.

- **Each save is either one whole bake, or leaves the ledger alone and takes nothing from the pantry.** A bake turns a morning into its evening, pays by that morning's preview, and comes only from lighting the oven. An evening can only become the next morning, and the salamander grows only then, after a good year.
- **No save loses a recipe, a stage of building or the legend.** The purse grows only by a bake's takings, or by the neighbors' gift overnight.
- **Starting over is the one exception to those,** and comes only after a yes to a question.
- **Nothing is saved, even by starting over, until a check for a newer save has passed.**

Which question is asked is only tested, and so is that the check compares the newest save with the bakery that the player saw. Tests also check that the bake is the one on the screen, and happens once, through reloads, a drag that's under way, full storage, a second tab, or a tab that has missed another's saves.

A save is checked as it's read. It's unreadable if its trays overlap, or use a space or a recipe that it hasn't got, or its meal is too large, or its ledger has a day twice or one that's still to be baked, or any number in it is above 1,000,000,000,000. The page then says so and starts a new bakery, and the old text stays in the browser under `bakery.unread`. A save at that limit can be read and baked. One that's played past it is paid in full, but may be unreadable afterward.

A save from before there were scales opens without them. An evening that was saved under older rules keeps its pay. Its trays and the receipt's lines show what they'd earn now, and the receipt says so if they add up to something else.

## Known limits

Stet's pages are experimental, and this one has been tried only in Chromium. Presses and drags are tried by mouse and by emulated touch, in windows from 360 to 1280 wide that are scrolled to several places. No real phone has been tried.

Progress can be lost. A browser that's killed can lose the last minute, two tabs that save within milliseconds can lose one change, and an unreadable save gives way to a new game. If the site is put back to a version from before the scales, its first save drops them, with no refund.

Advice doesn't say if another tray is in the way, or promise that a tray can be made perfect. It looks only one step ahead, so it can go in a circle. On the first day, with the door propped at 8:15, loaves from 7:45 to 9:00 are told to go in later, and from 8:00 to 9:15 to go in earlier.

Add doesn't weigh the heat that a new tray steals from later ones, so it can lower the takings.

The "coins short" line says "Use less fuel, or bake fewer trays" even with no bundles.

## The code

    stet prove             # proves the claims
    stet test              # runs the tests
    stet test --scripts    # also times Refit, and tries the middle button, in Chromium
    stet release           # writes the site to site/dist

In site/src, rules/ has the plain functions and their claims, state/ has the page's vars, and views/ draws them. Start at rules/bakery.stet.

| For | Read |
|-|-|
| What a save may do, and how it's read | the claims at the top of app.stet, rules/turn.stet and rules/saving.stet |
| Where a new tray goes | rules/placing.stet |
| How far trays can move | rules/lone_tray.stet and rules/batch.stet |
| Dragging and the keys | state/drag.stet, views/pointer.stet and views/keys.stet |
| Refit's rounds and its search | rules/refit.stet and rules/moves.stet |
| The chart's layout | views/chart_sizes.stet |
| Keeping the page still under a press | views/still_page.stet |

The page tests are beside app.stet, with one file to a subject, and share helpers.tests. After each event, they all check that a lit oven leaves nothing to undo or drop, that the selected tray exists, that a drag never adds, loses or replaces a tray, and that the day's show holds back no more than was paid.

The page uses Stet's look, icons, dialogs, toasts, tabs, tooltips, undo, shortcuts and data table. It leaves out extra/sortable, since a tray is placed at a time and isn't a row in an order. Only B goes through widgets/shortcuts, since the other keys belong to the tray or the door that has the focus.
