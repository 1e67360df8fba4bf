.time-left { display: inline-flex; flex-direction: row-reverse; align-items: center; gap: .6rem }
.gauge { width: 5rem; height: 6px; overflow: hidden; border-radius: 3px; background: var(--accent) }
.gauge span { display: block; min-width: 2px; height: 100%; background: var(--success-mark) }
.gauge.warning span { background: var(--warning-mark) }
