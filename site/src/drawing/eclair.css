.eclair {
  display: block;
  width: 100%;
  overflow: visible;
  stroke: var(--ink);
  stroke-width: 2.5;
  stroke-linejoin: round;
  stroke-linecap: round;
  pointer-events: none;
}

.doily { fill: white }
.pleats { stroke: #d9cfc2; stroke-width: 14; stroke-dasharray: 1.5 9; stroke-linecap: butt }
.hollow { fill: #f3d9a4; transition: opacity 0.2s }
.choux { fill: #e9b266 }
.ridges { fill: none; stroke: #c4853a }
.glaze { fill: var(--glaze) }
.shine { fill: none; stroke: #ffffff90; stroke-width: 4 }
.lid { transform-origin: 20px -20px; transition: transform 0.25s, rotate 0.5s 0.5s, translate 0.5s 0.5s }
.vacancy { fill: #e6c383; stroke: #9a6331; stroke-width: 1.5; stroke-dasharray: 2 4 }

.cream { stroke-width: 2; transition: x 0.4s, width 0.4s, rx 0.8s, fill 0.8s }
.particular { fill: #fffaea }
.habitual { fill: #e08f33 }
.sweeping { fill: #a83a12 }

.dollop { transition: translate 0.4s; animation: plop 0.35s backwards }
.dollop path { fill: var(--flavor); stroke-width: 1.75 }
.dollop text { font: 700 13px var(--font-label); text-anchor: middle; fill: var(--ink); stroke: none }

.bag { opacity: 0; animation: pipe 1.4s ease-in-out }
.straining { transform-origin: 160px 40px; animation: strain 0.45s infinite }
.shut .hollow, .shut .vacancy { opacity: 0 }
.shut .lid { transform: translateY(40px) }
.burst .lid { transform: translate(4px, 34px) rotate(-7deg); animation: blow 1.1s }

@keyframes plop { from { scale: 0 } 70% { scale: 1.3 } }
@keyframes strain { 25% { rotate: 0.7deg } 50% { scale: 1.015 1.06 } 75% { rotate: -0.7deg } }
@keyframes blow { from { transform: none } 40% { transform: translate(20px, -190px) rotate(-32deg) } }

@keyframes pipe {
  from { opacity: 0; translate: 0 -40px }
  20% { opacity: 1; translate: 0 0 }
  70% { opacity: 1; translate: var(--travel) 0 }
  to { opacity: 0; translate: var(--travel) -40px }
}
