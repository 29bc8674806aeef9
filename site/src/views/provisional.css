.provisional { color: var(--estimate-text); font-weight: 600 }
