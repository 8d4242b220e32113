.heading-fields { display: grid; grid-template-columns: minmax(0, 1fr) 8rem; gap: 1rem }
.closing { display: grid; grid-template-columns: repeat(auto-fit, minmax(min(19rem, 100%), 1fr)); gap: 1.5rem 2rem; margin-top: .5rem }
aside { position: sticky; top: 5rem }
.choice { padding-block: .25rem }
