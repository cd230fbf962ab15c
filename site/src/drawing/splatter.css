.splat { fill: var(--flavor); stroke-width: 2; animation: fling 0.6s ease-out backwards }

@keyframes fling {
  from { translate: -520px 300px; scale: 0.4 }
  55% { translate: -190px -110px; scale: 1.8; rotate: 200deg }
  85% { translate: 0 0; scale: 1.5 }
}
