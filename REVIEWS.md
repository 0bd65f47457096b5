# Reviews

## 2027-01-08, second review, at 89ebec0

Three bugs, all in how taps and clicks reach the page. The first review checked that the figures fit the plan. This one asked whether the plan is the one that the player made. The first review's vanishing mark is still open.

### Bugs

**1. On a phone, tapping a tray to select it can prop the door or add another tray.**

- Input: use a touch screen 390 by 844. In a new game, press Add twice each on flatbread, loaves and custards, for takings of 121. Reload, so that no tray is selected, as on any morning. Swipe down the page until the order's note is off the top, and the shelves and Light the oven are both in view. Tap the middle of the hearth's flatbread, once.
- Right answer: it's selected, and the plan is as it was. README.md has the door propped only from its own row.
- What it did: the page jumped under the finger, the door was propped at 6:30, and the takings fell from 121 to 90. That's saved with no message, though Undo takes it back. A tap on the hearth's loaves instead props it at 7:45, for 115.
- After the first day, the jump is 86 pixels, and it's a tap on the low shelf that props the door. With four shelves, a tap on loaves on the top shelf added a second tray of loaves lower down, and dragging them straight sideways moved them down a shelf or two. I saw those two at 360, 390 and 430 wide.

**2. With a mouse, clicking a tray can move it to the shelf above, and ruin it.**

- Input: use a window 1280 by 800, and a new game with 300 coins. Build the Drying loft. Press Add twice on loaves and once on dried fruit, for takings of 74. Scroll to the bottom of the page. Click the low shelf's loaves about 5 pixels below their top edge, and let the mouse slip one pixel sideways while the button is down.
- Right answer: they're selected and stay where they are, as they do when the page isn't scrolled. Nothing was dragged up.
- What it did: the page jumped 11 pixels, the loaves went into the loft and were ruined, and the takings fell from 74 to 40. That's saved too. It also happens at 1100 and 1180 wide, but with this plan not at 1024, 1366, 1440 or 1920.

**3. In a narrow window, quick clicks on a sack are lost once "You’re N coins short" appears.**

- Input: use a window 390 by 844, and a new game. Press Add three times on custards and twice on dried fruit. Open the Pantry, with the sack of flour halfway down the screen. Click it five times without moving the mouse.
- Right answer: 48 flour and 10 coins, as at 1021 and 1280 wide. README.md says "Every click on a sack buys one, so long as the purse covers it", and that buying one doesn't move its button at 390.
- What it did: the third sack moved the button down 27 pixels, and the last two clicks missed, which left 32 flour and 34 coins. It's the same at 1000 wide. A finger still reached the button at 390, but not at 360, where it moves 45 pixels.

### For the owner to decide

- **Advice still goes in a circle, on the first day.** Flatbread alone on the hearth from 6:00 to 6:30 is told "It’s overbaked. Take it out sooner." Until 6:15, it's told "It’s underbaked. Leave it in longer." The same happens from 7:15, until 7:45 or 8:00. It's perfect from 6:15 to 6:45, which no advice points to. Also, with no bundles at all, dried fruit from 6:00 to 18:00 is told "Feed the salamander less." Both follow README.md's table.
- **Add can lower the takings without saying so.** Add two trays each of loaves and custards, and then flatbread four times: the takings go from 99 to 104, 90, 85 and 81. A comment in the code calls this the player's puzzle.
- **The arrow keys and Delete do nothing to a tray that has just been put in,** though it's shown as selected. It has to be clicked or tabbed to first.
- **The selected tray's buttons can slide from under the pointer.** At 1100 wide, with dried fruit from 13:00 to 14:00, the tenth click on Longer moved the button 20 pixels, and the next ones missed.

### What I tried

All of it was on the built site in Chromium, with mouse, key and emulated touch input. I had no real phone. Apart from the above, I found no fault in these:

- Repeated taps on one spot, and taps and clicks on trays with the page scrolled to different places.
- Where a second click would land after Light the oven, Skip to dusk and "New bakery…", in twelve window sizes. It never reaches a button, so a double click can't start over.
- Enter held on Light the oven, "On to…", Close the year, Learn and Remove, and a drag that ends outside the shelves.
- Starting over during the day's show, Back after another tab has played a day, and the bundles' slider after growing, starting over and an unheard change.
- Each age's good year, with its dialog closed and opened again, on a phone held sideways.
- Blocked storage, a second unreadable save, and an unreadable save with storage full. The page says when it can't save, and the old text was never lost.
- Forced colors, in which the plan can still be read.

## 2027-01-08, at 58c7d76

One small bug, in the chart. I found none in the heat, the grades, the coins, the pantry or the scales.

### Bug

**1. A recipe's mark vanishes when one drop takes the curve from above the middle of its range to below the range.**

- Input: in a new game, choose Loaves, and click the hearth and the low shelf at 7:00. The chart has four marks. Now prop the door at 7:00.
- Right answer: still four marks. README.md says "Each recipe has a mark where the curve passes the middle of its range". The curve passes flatbread's 280° at 7:00, as it falls from 284° to 231°.
- What it did: flatbread's mark is gone, as if today's oven never suited it. Yet Add still finds it a perfect tray, from 6:15 to 6:45.
- It needs no propped door. With a hatchling on four bundles of oak in spring, four shelves, pretzels learned and loaves on every shelf from 8:00 to 9:00, pretzels have no mark.

### For the owner to decide

I tried the gaps that README.md and the last closing note name. These could hurt a player.

- **Putting an older version of the site back loses the scales, with no warning.** I bought them with 320 coins, served the build from before them, and chose Brushwood. Back on today's build, the purse had 70 and the scales were for sale again. An old tab that's merely left open does no harm: it says that it couldn't save.
- **A save that can't be read can't be got back from the page.** With its last five characters cut off, a third-year bakery gave way to a new one. The warning goes at the first change, and never says that the old text is kept under `bakery.unread`.
- **The scales can save nothing on a small plan,** though their card says "a quarter less". With an empty pantry in spring and one tray of each first recipe, the groceries are 16 with or without them. This is README.md's open question on rounding.

These are as README.md says, and an earlier ticket settled them. A browser that was killed two seconds after a bake came back to that morning. Two tabs that bought in the same millisecond kept one purchase, and charged for only that one. A perfect phoenix cake came out 11° below its range in winter.

### What I tried

All of it was on the built site, in Chromium.

- 6,450 random clicks, drags, keys and reloads, with 128 bakes, from saves of all five ages, at 1280 and 390 wide. After each step, a separate model checked every grade and the morning's figures. It also checked the purse and the pantry after each bake, and that no Refit lost takings or ruined a tray. Nothing differed, and nothing panicked.
- Doing things twice: double clicks on "On to…", "Begin year…" and Build, double taps on Build, Learn, a sack and Remove, and Enter held on Build. Each did what it should.
- B with nothing focused and with Caps Lock, sorting the ledger, dark mode and a window 320 wide.
- Full storage, which the page reports, and a purse edited to 2⁵⁶, whose bake panics as README.md says.
- Large input: Refit took at most a third of a second on 60 to 200 trays, and a ledger of 2,002 days caused no wait.
