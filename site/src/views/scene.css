.scene { display: block; width: 100%; height: auto; border-radius: 14px; box-shadow: 0 6px 20px #4a220d33 }
text { fill: #f7e0b8; font: italic 700 13px var(--font-heading); text-anchor: middle }

.in-spring { --hills: #86b861; --far-hills: #a9c98f; --leaves: #f9c6d6 }
.in-summer { --hills: #d4b84c; --far-hills: #8fb468; --leaves: #4f8f3f }
.in-autumn { --hills: #b58a3f; --far-hills: #c5a672; --leaves: #d95f24 }
.in-winter { --hills: #f5f8fc; --far-hills: #cfdbea; --leaves: #fff; --ridge: #fff }
.at-dawn { --zenith: #8d9fd0; --horizon: #ffd2a1 }
.at-day { --zenith: #6fb7e6; --horizon: #dcf1f7 }
.at-dusk { --zenith: #2a2759; --horizon: #ee8a5a; --stars: 1 }

.zenith { stop-color: var(--zenith); transition: stop-color 1.3s }
.horizon { stop-color: var(--horizon); transition: stop-color 1.3s }
.night-stars { opacity: var(--stars, 0); stroke: #fff; stroke-width: 2; stroke-linecap: round; transition: opacity 1.3s }
.sun { fill: #fff0b0; stroke: #ffe9a655; stroke-width: 10; transition: rotate 170ms linear }
.cloud { fill: #fff8 }
.hills { fill: var(--hills) }
.far-hills { fill: var(--far-hills) }
.leaves { fill: var(--leaves) }
.ridge { fill: none; stroke: var(--ridge, #bd5330); stroke-width: 5; stroke-linecap: round; stroke-linejoin: round }
.smoke { fill: #fffa; transform-box: fill-box; transform-origin: center }

.bundle { fill: #e3b777; stroke: #5c3a22; stroke-width: 2 }
.fuel-brushwood { fill: #a8955a; stroke-dasharray: 2 1.5 }
.fuel-charcoal { fill: #45403f; stroke: #1d1a1a }

@media (prefers-reduced-motion: no-preference) {
  .smoke { animation: rise 3s linear infinite }
  .cloud { animation: drift 18s ease-in-out infinite alternate }
}

@keyframes rise { to { opacity: 0; transform: translate(26px, -24px) scale(1.9) } }
@keyframes drift { to { transform: translateX(30px) } }
