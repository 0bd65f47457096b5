.recipe { position: relative }
.recipe.chosen { border-color: var(--ember); box-shadow: 0 0 0 1.5px var(--ember) }
.choose { position: absolute; inset: 0; width: 100%; border-radius: inherit; background: none }
.choose:hover { background: #b8431a0d }
footer button { position: relative }

header { display: flex; align-items: center; gap: 9px }
header div { flex: 1 }
header p { font-size: 13px; white-space: nowrap }
h3 { display: flex; justify-content: space-between; gap: 4px; font-size: 1.02rem }
.plate { display: grid; flex: none; place-items: center; width: 44px; height: 44px; border-radius: 50%; background: var(--food) }

.ingredients { font-size: 12.5px }
.demand { font-size: 13px; white-space: nowrap }
.demand.met { color: var(--leaf); font-weight: 700 }
.obstacle { color: var(--ember); font-size: 12.5px }
