.fading { transition: opacity 0.8s }
.snore { fill: #ffe9c4; font: italic 700 13px var(--font-heading) }

@media (prefers-reduced-motion: no-preference) {
  .snore { animation: snore 2.4s ease-out infinite }
}

@keyframes snore { to { opacity: 0; transform: translate(6px, -12px) } }
