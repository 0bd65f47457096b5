.head { transition: transform 0.8s }
.mood-asleep .head { transform: translate(-2px, 12px) rotate(7deg) }
.mood-breathing .head { transform: translate(-3px, -5px) rotate(-16deg); transition-duration: 0.3s }
.eye { transform-box: fill-box; transform-origin: center }

@media (prefers-reduced-motion: no-preference) {
  .body { animation: breathe 1.8s ease-in-out infinite alternate }
  .flame { animation: flicker 0.45s ease-in-out infinite alternate }
  .eye { animation: blink 5s infinite }
}

@keyframes breathe { to { transform: scaleY(1.06) } }
@keyframes flicker { from { transform: skewX(5deg) } to { transform: scale(0.92, 1.14) skewX(-5deg) } }
@keyframes blink { 94%, 100% { transform: none } 97% { transform: scaleY(0.1) } }
