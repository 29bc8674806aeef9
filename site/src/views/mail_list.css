ol { margin: 0.6rem 0 0; padding: 0; list-style: none }
li { display: grid; grid-template-columns: 3.1rem minmax(0, 1fr) auto; column-gap: 0.5rem; margin: 0; padding-block: 0.45rem; border-top: 1px solid var(--rule); font-size: 0.9rem; line-height: 1.35 }
.sender { display: flex; align-items: center; gap: 0.4rem }
.received, del, small { color: var(--muted-foreground) }
small { grid-column: 2 / -1; padding-left: 1.25rem }
em { color: var(--ink); font-style: normal; font-weight: 600 }
.next-year { grid-column: 1; padding: 0 }
