.example, .paste textarea { overflow: auto; font-family: var(--font-mono); font-size: .85rem; tab-size: 6; white-space: pre }
.paste { max-width: none; grid-template-columns: minmax(0, 1fr) }
.paste textarea { field-sizing: fixed; width: 100%; height: 11rem }
.faults { display: block; max-height: 40vh; overflow: auto }
.faults ul { margin: .25rem 0 0 }
