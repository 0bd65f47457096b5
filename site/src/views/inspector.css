.inspector { display: flex; flex-wrap: wrap; align-items: center; gap: 8px 14px; min-height: 86px; padding: 8px 18px; outline: none; background: #38211a; color: inherit }
.hint { margin: auto; color: #ecd6c0; text-align: center }
.hint strong { display: block; color: var(--gold); font: italic 700 1.2rem var(--font-heading) }
.judgment { display: grid; flex: 1 1 240px; gap: 2px }
.title { display: flex; flex-wrap: wrap; gap: 0 14px }
.grade { color: var(--gold) }
.advice { color: var(--ash); font-size: 13px }

.readings { display: flex; flex-wrap: wrap; gap: 3px; font-size: 12px }
.readings span { padding: 0 5px; border-radius: 4px; background: #ffffff17 }
.readings .hot { background: #b82d12 }
.readings .cool { background: #2d6b8f }
.readings b { margin-left: 5px }

.actions { display: flex; flex-wrap: wrap; align-items: center; gap: 8px 10px }
.actions label { color: inherit; font-size: 13px; white-space: nowrap }
.controls { display: flex; gap: 4px }
.controls button { border-color: #7a5543; background: #4c2f24; color: inherit }
