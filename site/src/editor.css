.heading-fields { display: grid; grid-template-columns: minmax(0, 1fr) 8rem; gap: 1rem }
.closing { display: grid; grid-template-columns: repeat(auto-fit, minmax(min(19rem, 100%), 1fr)); gap: 1.5rem 2rem; margin-top: .5rem }
aside { position: sticky; top: 5rem }
.choice { padding-block: .25rem }

/* This sits under the header, since a phone's keyboard covers the bottom. */
.glance { position: sticky; top: 3.25rem; z-index: 1; min-height: 2.75rem; border-bottom: 1px solid var(--border); background: var(--background) }
.glance strong { font-size: 1.125rem }
@media (min-width: 64rem) { .glance { display: none } }
