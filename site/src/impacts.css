.impacts { display: grid; grid-template-columns: repeat(auto-fill, minmax(min(100%, 28rem), 1fr)); gap: .5rem; margin: 0; padding: 0 }
li { display: flex; gap: .6rem; margin: 0; padding: .6rem .75rem; border-radius: var(--radius); background: var(--muted) }
li :global(svg) { flex: none; margin-top: .2em; color: var(--muted-foreground) }
li.counts { background: var(--success-soft) }
li.counts :global(svg) { color: var(--success) }
li a { color: inherit; font-weight: 650 }
small { display: block; color: var(--muted-foreground); font-size: .92em }
small.warning { color: var(--warning); font-weight: 600 }
