.help { width: min(38rem, 100vw - 1.5rem); max-width: none; line-height: 1.4 }

h2 { outline: none }
ol { margin-block: 0.75rem; padding-inline-start: 1.4rem }
li + li { margin-top: 0.4rem }
p { color: inherit }
p + p { margin-top: 0.5rem }
b { color: var(--gold) }
details { margin-block: 0.75rem }
footer { display: flex; justify-content: end }
