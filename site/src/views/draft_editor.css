.deadline-slider { gap: 0; margin-top: 0.2rem; font-weight: 400 }
.deadline-slider b { color: var(--deadline) }
.deadline-slider input { width: 100%; --primary: var(--deadline); --primary-text: var(--deadline); --ring: var(--deadline) }

.clauses { display: grid; grid-template-columns: repeat(auto-fill, minmax(8.75rem, 1fr)); gap: 0.5rem 0.6rem; align-items: end; margin-block: 0.4rem 0.7rem }
.clauses label { gap: 0.15rem; font-size: 0.85rem; font-weight: 400 }
.clauses label span { display: flex; align-items: center; gap: 0.4rem }
select { width: 100%; min-width: 0 }
.excepted select { border-color: var(--deadline); color: var(--deadline); font-weight: 600 }

.covers { gap: 0.5rem; width: fit-content; margin-bottom: 0.7rem; font-size: 0.9rem; font-weight: 400; --primary: var(--deadline); --ring: var(--deadline) }
