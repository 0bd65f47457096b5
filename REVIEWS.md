# Reviews

## 2027-01-08, at 58c7d76

One small bug, in the chart. I found none in the heat, the grades, the coins, the pantry or the scales.

### Bug

**1. A recipe's mark vanishes when one drop takes the curve from above the middle of its range to below the range.**

- Input: in a new game, choose Loaves, and click the hearth and the low shelf at 7:00. The chart has four marks. Now prop the door at 7:00.
- Right answer: still four marks. README.md says "Each recipe has a mark where the curve passes the middle of its range". The curve passes flatbread's 280° at 7:00, as it falls from 284° to 231°.
- What it did: flatbread's mark is gone, as if today's oven never suited it. Yet Add still finds it a perfect tray, from 6:15 to 6:45.
- It needs no propped door. With a hatchling on four bundles of oak in spring, four shelves, pretzels learned and loaves on every shelf from 8:00 to 9:00, pretzels have no mark.

### For the owner to decide

I tried the gaps that README.md and the last closing note name. These could hurt a player.

- **Putting an older version of the site back loses the scales, with no warning.** I bought them with 320 coins, served the build from before them, and chose Brushwood. Back on today's build, the purse had 70 and the scales were for sale again. An old tab that's merely left open does no harm: it says that it couldn't save.
- **A save that can't be read can't be got back from the page.** With its last five characters cut off, a third-year bakery gave way to a new one. The warning goes at the first change, and never says that the old text is kept under `bakery.unread`.
- **The scales can save nothing on a small plan,** though their card says "a quarter less". With an empty pantry in spring and one tray of each first recipe, the groceries are 16 with or without them. This is README.md's open question on rounding.

These are as README.md says, and an earlier ticket settled them. A browser that was killed two seconds after a bake came back to that morning. Two tabs that bought in the same millisecond kept one purchase, and charged for only that one. A perfect phoenix cake came out 11° below its range in winter.

### What I tried

All of it was on the built site, in Chromium.

- 6,450 random clicks, drags, keys and reloads, with 128 bakes, from saves of all five ages, at 1280 and 390 wide. After each step, a separate model checked every grade and the morning's figures. It also checked the purse and the pantry after each bake, and that no Refit lost takings or ruined a tray. Nothing differed, and nothing panicked.
- Doing things twice: double clicks on "On to…", "Begin year…" and Build, double taps on Build, Learn, a sack and Remove, and Enter held on Build. Each did what it should.
- B with nothing focused and with Caps Lock, sorting the ledger, dark mode and a window 320 wide.
- Full storage, which the page reports, and a purse edited to 2⁵⁶, whose bake panics as README.md says.
- Large input: Refit took at most a third of a second on 60 to 200 trays, and a ledger of 2,002 days caused no wait.
