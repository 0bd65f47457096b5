# The Baker's Salamander

A game about one falling curve of oven heat. Each dawn a fire salamander heats the bricks and goes to sleep, and you sell the cooling day: flatbread first, then loaves, custards and dried fruit. Every good year makes it larger, hotter and hungrier, until it's too warm for delicate baking even in its sleep. Five good years make it a legend.

It's a web page of HTML and SVG, written in Stet. Stet's pages are experimental, and this one has been tried only in Chromium.

    stet run --watch    # serves it, and prints its address
    stet test           # runs the tests
    stet prove          # proves the claims
    stet release        # writes the site to site/dist

## Playing

1. Choose the salamander's breakfast, which sets the heat at dawn.
2. Press **Add** on a recipe, or choose one and click a shelf. Drag a tray to move it, or its right edge to change its time. The arrow keys, Shift with Left or Right, and Delete work too.
3. Watch the stars. Cold trays and the door steal heat from all that follows, and trays that move together share one opening. The door's row shows each loss at its time, with alternate quarters on two lines. Click it to let heat out on purpose.
4. **Light the oven,** and spend the profit next morning on recipes, walls, shelves and a loft.

The game is saved in the browser after every change.

Select a tray that isn't perfect, and it gets the first advice here that applies.

| When | It's told |
|-|-|
| The sleeping glow is above its range, and there's no loft | to build a loft |
| The glow is above its range, and it's in the oven itself | to move to the loft |
| The heat at dawn is below its range | that today's oven is never hot enough |
| It's in the loft or the rafters, where the heat at dawn is below its range | to move into the oven |
| It's too hot, and comes out at 18:00 | to prop the door, or feed the salamander less |
| It's too cool, and goes in at 6:00 | that it needs a hotter dawn, or an oven that loses less heat |
| It's underbaked, and comes out at 18:00 | to go in earlier, and stay longer |
| It's too hot, too cool, overbaked or underbaked | to go in later, go in earlier, come out sooner or stay longer |

## The rules that it keeps

These are proved, for every call that returns.

- **Trays never exceed the oven's spaces.** Every tray is in a space that has been built, no two share a space at once, and so there are never more trays inside than spaces.
- **A tray is judged by the temperatures that it passed through,** which are one reading for each quarter hour that it was inside. It's perfect just if every reading was in its range and it's 88% to 112% baked. It's ruined just if a reading was over 28° outside that range, or it's not 60% to 140% baked. A tray earns nothing just if it's ruined, and never more than its price.
- **The preview is the bake.** Baking leaves the oven and the plan as they were, and changes the purse by exactly the previewed takings less the costs.
- **Ingredients leave the pantry in whole measures, once.** A bake takes what every tray needs, ruined or not. A second bake that day is refused and changes nothing, and nothing else that a player does takes from the pantry.
- **The heat only falls,** and the oven never goes below the salamander's sleeping glow. One more tray changes nothing before it goes in, and leaves no later moment warmer.
- **Advice never asks for a tray to go in before dawn or to come out after dusk.** An outgrown tray in the oven, or one in a loft that's too cool for it even at dawn, is never told to change its time. A tray is sent to the loft only if there is one, and never to a loft or an oven that's too cool for it at dawn, or that the glow alone keeps too hot. Every tray that isn't perfect gets some advice.
- **The salamander grows after each good year and at no other time,** until its fifth age, and is hotter and hungrier each time.
- **Each new morning begins with enough for a full meal of oak,** and 20 coins more.

These are only tested.

- How much heat the walls, the door and a tray take, the loft's share of it, which reading belongs to each quarter, and how the percentage baked is worked out.
- The line between good and fair, prices and costs, surplus trays, orders, and deciding whether a year was good.
- Which advice a tray gets within those limits, and its wording. Advice doesn't look for other trays in the way, or promise that the tray can be made perfect.
- That every order can be filled, and that the game can be won, but not without growing the bakery.
- That no figure on the door's row touches another, even with one in every quarter. That's measured in Chromium, at 390, 1021 and 1280 wide.
- All that the page draws, and its dragging, keys, Undo, saving and behavior in two tabs.

## Where the brief was silent

- A year is four market days, one in each season. It's good if its takings, before costs, reach the goal. A lean year can be tried again, and the game goes on after the legend.
- Nothing forces the order of the recipes except the heat that they need.
- Trays sell in the order that they come out, so a poor early tray can push a perfect later one into the surplus.
- Whatever the pantry lacks is bought as the oven is lit, and has to be affordable then. The whole day is settled at that moment, so skipping it or reloading changes nothing.
- The plan is kept for the next day. When the salamander grows, its breakfast grows to fill it.
- Overnight, the neighbors make a small purse up to ten coins for each bundle of its appetite.

## The code

In site/src, rules/ has the plain functions and their claims, state/ has the page's vars, and views/ draws them. Start at rules/bakery.stet.

The page uses Stet's look, icons, dialogs, toasts, tabs, tooltips, undo and data table. It leaves out extra/sortable, since a tray is placed at a time and isn't a row in an order, and widgets/shortcuts, since its only keys belong to the tray or the door that has the focus.
