@import "stet/look";

@palette { color: #b8431a; gray: warm }

:root {
  --font-heading: "Iowan Old Style", "Palatino Linotype", Palatino, Georgia, serif;
  --font-size: 15px;
  --radius: 10px;
  --paper: #f6ead3;
  --sheet: #fffaf0;
  --rule: #e2cfab;
  --ink: #38210f;
  --faded-ink: #765a3c;
  --soot: #271612;
  --ash: #cdb09a;
  --gold: #ffcb5c;
  --ember: #b8431a;
  --leaf: #3d7030;
}

html, body { background: var(--paper); color: var(--ink) }
h1, h2, h3, p, dl, dd { margin: 0 }
h2, h3 { font-family: var(--font-heading); font-size: 1.1rem; font-weight: 700 }
small { color: var(--faded-ink) }

.game { max-width: 1480px; margin: 0 auto; padding: 12px 20px 40px; background: none; color: var(--ink) }
:is(.cards, .receipt) button:not(.primary, .plain) { background-color: #f3e2bf }
:is(.cards, .receipt) button:not(.primary, .plain):hover:enabled { background-color: #ecd09a }
.sheet { padding: 12px 14px; border: 1px solid var(--rule); border-radius: 14px; background: var(--sheet) }
.planner { overflow: hidden; border-radius: 14px; background: var(--soot); color: #fbeedd; box-shadow: 0 6px 20px #4a220d33 }

.recipe-dragon_glass { --food: #ffd75e }
.recipe-phoenix_cake { --food: #ff9a8a }
.recipe-ember_naan { --food: #e9dba4 }
.recipe-flame_tart { --food: #ffae73 }
.recipe-cheesecake { --food: #d5b8f0 }
.recipe-flatbread { --food: #f5d9a8 }
.recipe-pretzels { --food: #a9d3e8 }
.recipe-loaves { --food: #f0b27a }
.recipe-honey_buns { --food: #a5dcc8 }
.recipe-custards { --food: #fbeb8f }
.recipe-meringues { --food: #f7c1d6 }
.recipe-dried_fruit { --food: #c2dc94 }

/* This has no width, and holds a row's labels in the gutter however far the timeline is swiped. */
.pinned { position: sticky; z-index: 4; left: var(--gutter); float: left; width: 0; height: 100% }
.row-label { position: absolute; top: 50%; right: calc(100% + 15px); translate: 0 -50%; color: var(--ash); font-size: 12px; white-space: nowrap }

.cards { display: grid; grid-template-columns: repeat(auto-fill, minmax(212px, 1fr)); gap: 10px; margin: 0; padding: 0; outline: none; list-style: none }
.cards > li { display: flex; flex-direction: column; gap: 4px; margin: 0; padding: 10px }
.cards footer { display: flex; align-items: center; justify-content: space-between; gap: 6px; margin-top: auto }

.ledger { padding: 4px 20px; background: var(--background) }
.closed { margin-bottom: 8px; color: var(--ember) }

[role="tablist"] { margin: 6px 0 10px; border-color: var(--rule) }
[role="tabpanel"] { margin: 0; padding: 0 }

.sums { display: flex; justify-content: space-around; gap: 10px; text-align: center }
.sums dt { color: var(--faded-ink); font-size: 12px; font-weight: 400 }
.sums dd { font-size: 1.1rem; font-variant-numeric: tabular-nums }
.next-step { width: 100%; min-height: 44px; font-family: var(--font-heading); font-size: 1.2rem; font-weight: 700 }

main { display: grid; grid-template-columns: clamp(320px, 26vw, 400px) minmax(0, 1fr); align-items: start; gap: 16px }
.bakehouse { display: grid; gap: 10px; outline: none }
dialog { background: var(--sheet); color: var(--ink) }

@media (min-height: 780px) {
  .bakehouse { position: sticky; top: 10px }
}

/* On a narrow screen, the takings and the button that lights the oven go between the plan and the shops. */
@media (max-width: 1020px) {
  .game { padding-inline: 10px }
  main { grid-template-columns: minmax(0, 1fr); gap: 10px }
  .bakehouse, .workbench { display: contents }
  .scene { max-width: 460px; margin-inline: auto }
  .estimate { order: 1 }
  .shops { order: 2 }
}
