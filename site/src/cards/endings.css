.tally { display: grid; grid-template-columns: repeat(3, 1fr); gap: 0.5rem; padding: 0; list-style: none }
.tally li { margin: 0; padding: 0.5rem; text-align: center; background: var(--cream); border-radius: 0.6rem }
.tally b { display: block; font-size: 1.9rem; line-height: 1.1 }
