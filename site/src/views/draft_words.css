.fine-print { color: var(--deadline); font-size: 0.85rem }
