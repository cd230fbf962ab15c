.tally { display: grid; grid-template-columns: repeat(3, 1fr); gap: 0.5rem; padding: 0; list-style: none }
.tally li { margin: 0; padding: 0.5rem; text-align: center; background: var(--cream); border-radius: 0.6rem }
.tally b { display: block; font-size: 1.9rem; line-height: 1.1 }

.partings { display: grid; grid-template-columns: repeat(auto-fit, minmax(min(12rem, 100%), 1fr)); gap: 0.4rem; padding: 0; list-style: none }
.parting { margin: 0; padding: 0.25rem 0.6rem 0.35rem; font-size: 0.9375rem; line-height: 1.15; background: color-mix(in srgb, var(--flavor) 30%, white); border-radius: 0.6rem }
.parting q { quotes: none }
