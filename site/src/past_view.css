.past { margin-top: 1rem; overflow-wrap: anywhere }
.revision { display: grid; grid-template-columns: minmax(0, 1fr) 13rem 12rem; gap: .5rem 1.25rem; align-items: center }
.verdict { text-align: end }

@media (max-width: 44rem) {
  .revision { grid-template-columns: minmax(0, 1fr) auto }
  .revision > :nth-child(2) { grid-area: 2 / 1 / 3 / 3 }
}
