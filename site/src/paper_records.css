.paper-record .facts { margin-bottom: 1rem }
dialog :is(.outcome, .outcome + .alert) { margin-block: 0 }
.struck-dates { display: flex; flex-wrap: wrap; gap: .15rem 1.25rem; max-width: none; color: var(--muted-foreground) }
@media screen { .paper-dates { max-height: 70vh } }
