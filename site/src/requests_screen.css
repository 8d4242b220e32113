.queue { display: grid; grid-template-columns: repeat(auto-fill, minmax(min(24rem, 100%), 1fr)); gap: 1.25rem }
article { display: flex; flex-direction: column }
h2 { overflow-wrap: anywhere }
dl { display: grid; grid-template-columns: 1fr 1fr; gap: .75rem }
dt { color: var(--muted-foreground); font-size: .8125rem; font-weight: 400 }
dd { margin: 0; font-size: 1.125rem; font-weight: 600 }
.asker { margin-top: auto }
