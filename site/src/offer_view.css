strong, .under { overflow-wrap: anywhere }

.sums { display: grid; gap: .375rem; width: min(100%, 22rem); margin-inline-start: auto; font-variant-numeric: tabular-nums }
.sums div { display: flex; justify-content: space-between; gap: 1rem }
.sums dt { color: var(--muted-foreground); font: inherit }
.sums dd { margin: 0; white-space: nowrap }
.sums .total { padding-top: .5rem; border-top: 1px solid var(--border); font-size: 1.0625rem; font-weight: 650 }
.sums .total dt { color: inherit }
