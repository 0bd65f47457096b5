/* The chart and the shelves share one time axis, with their labels in a gutter beside it. */
.timeline-scroller { --gutter: 76px; display: flex; overflow-x: auto; scroll-padding-left: var(--gutter) }
.timeline { position: relative; flex: 1 0 var(--least-width); margin: 6px 22px 10px 11px; user-select: none }

/* The day slides under this as it's swiped. It stops short of the axis, since 6:00 is centered there. */
.timeline-scroller::before { position: sticky; z-index: 3; left: 0; flex: 0 0 calc(var(--gutter) - 11px); background: var(--soot); content: "" }

.planner-heading { display: flex; flex-wrap: wrap; align-items: center; gap: 0 10px; padding: 8px 12px 2px 18px; background: none; color: inherit }
.planner-heading p { flex: 1 1 150px; line-height: 1.15; color: var(--ash); font-size: 13px }
.tools { display: flex; gap: 10px }
.playhead { position: absolute; z-index: 2; inset-block: 0; right: 0; border-left: 2px solid var(--gold); background: #27161299; transition: left 170ms linear; pointer-events: none }

.palette { display: flex; flex-wrap: wrap; gap: 1px }
.palette button { position: relative; display: grid; place-items: center; width: 32px; height: 32px; padding: 0; border-radius: 8px }
.palette button[aria-pressed="true"] { background: #5b382a; box-shadow: inset 0 0 0 1.5px var(--gold) }
.palette span { position: absolute; right: 0; bottom: 0; padding: 0 3px; border-radius: 6px; background: var(--soot); color: #fff; font-size: 10px; line-height: 13px }
