main { display: flex; flex-direction: column; min-height: 100dvh; overflow: clip; color: var(--ink) }

.kitchen { flex: 1; display: flex; flex-direction: column }

.wall {
  flex: 1;
  display: flex;
  flex-direction: column;
  background: #d3e6dc url(/tiles.svg);
  transition: background-color 1s;
}

.night { background-color: #8fa6b4 }
.shaken { background-color: #f0b9b0; animation: shake 0.12s 5 }

@keyframes shake { 25% { translate: -5px 2px } 75% { translate: 5px -2px } }
