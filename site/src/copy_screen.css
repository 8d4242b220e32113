.toolbar, .paper { width: min(100%, 54rem); margin-inline: auto }
.paper { --gap: 2rem; padding: clamp(1rem, 5vw, 3.5rem) }
.facts { color: var(--muted-foreground) }
.facts strong { color: var(--foreground) }

@media print {
  .toolbar { display: none }
  .paper { padding: 0; border: 0 }
}
