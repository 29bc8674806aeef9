.headline b, .deadline-slider b { color: var(--deadline) }
.deadline-slider { gap: 0; margin-top: 0.2rem; font-weight: 400 }
.deadline-slider input { width: 100%; --primary: var(--deadline); --primary-text: var(--deadline); --ring: var(--deadline) }
.effect { font-size: 0.9rem }
