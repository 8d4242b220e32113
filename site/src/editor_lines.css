.lines { container-type: inline-size; margin: 0; padding: 0; list-style: none }
.lines:empty { display: none }
li { display: grid; grid-template-columns: minmax(0, 1fr) repeat(3, 5.5rem) minmax(6.5rem, auto) auto; gap: .5rem .75rem; align-items: start; margin: 0; padding-block: .75rem; border-top: 1px solid var(--border) }
label { color: var(--muted-foreground); font-size: .75rem }
input { font-size: var(--font-size); text-align: end }
.product { align-self: center; overflow-wrap: anywhere }
.amount { margin-top: 1.75rem; text-align: end; font-weight: 600; font-variant-numeric: tabular-nums }
.line-menu { margin-top: 1.4rem }

@container (max-width: 38rem) {
  li { grid-template-columns: repeat(3, minmax(0, 1fr)) }
  .product { grid-column: 1 / 3 }
  .line-menu { grid-area: 1 / 3; justify-self: end; margin: 0 }
  .amount { grid-column: 1 / -1; margin: 0 }
}
