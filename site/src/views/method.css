.method { display: grid; grid-template-columns: repeat(auto-fit, minmax(min(15rem, 100%), 1fr)); gap: 1.25rem 2.5rem; margin-top: 2rem; padding-inline: 1.25rem }
p { margin-top: 0.25rem; color: var(--muted-foreground); font-size: 0.9rem }
