.season { display: grid; grid-template-columns: minmax(0, 1fr) 20rem; gap: 1.5rem 2rem }
.season-main { display: flex; flex-direction: column; gap: 0.6rem; min-width: 0 }
.season-main > header { display: flex; flex-wrap: wrap; gap: 0.5rem 2rem; justify-content: space-between; align-items: end }
.season-main h2 { font-size: 1.6rem }

.figures { display: flex; flex-wrap: wrap; gap: 0.25rem 1.5rem; margin: 0 }
.figures > div { min-width: 6rem }
.figures > div:last-child { min-width: 9.5rem }
.figures dt { color: var(--muted-foreground); font-size: 0.8rem }
.figures dd { margin: 0; font-size: 1.4rem; font-weight: 600; line-height: 1.25 }
.figures .estimated dd { color: var(--estimate-text) }

.unopened { display: grid; gap: 0.75rem; place-content: center; justify-items: center; min-height: 30rem; text-align: center }

.verdicts { display: grid; grid-template-rows: minmax(16.5rem, auto) 1fr; gap: 1.25rem 2rem; padding-left: 1.75rem; border-left: 1px solid var(--rule) }

.details { display: grid; grid-template-columns: minmax(0, 1fr) 21.3rem; grid-template-rows: auto 1fr; column-gap: 1rem }
.details :global(.mail) { grid-area: 1 / 2 / 3 }

@media (max-width: 66rem) {
  .season, .details { grid-template-columns: minmax(0, 1fr) }
  .details :global(.mail) { grid-area: auto }
  .verdicts { grid-template: none / repeat(auto-fit, minmax(min(17rem, 100%), 1fr)); padding: 1rem 0 0; border: 0; border-top: 1px solid var(--rule) }
}

@media (max-width: 32rem) {
  .figures { display: grid; grid-template-columns: repeat(3, 1fr); align-items: end; column-gap: 0.5rem; width: 100% }
  .figures > div, .figures > div:last-child { min-width: 0 }
  .figures dd { font-size: 1.2rem }
}
