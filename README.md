# Sales Discount Desk

A quote desk that reduces every concession to one true discount. Salespeople build quotes from the price list, with discounts, free months and credits. A manager grants a quote a discount ceiling and a minimum total, and each later revision is ready to send or names the limit that it crosses. A sent revision has a copy to print for the customer. NOTES.md has the rules.

## Starting it

    ADMIN_EMAIL=you@example.com ADMIN_PASSWORD=choose-a-password stet run --watch

Sign in at http://127.0.0.1:8081, add products under Price list, and invite a salesperson under People. `stet run` prints the invitation's link instead of mailing it. Nobody can join uninvited, and admins can demote or disable each other. This and the tests need Node 22.15 or later.

To check it, run `stet prove --thorough` and `stet test --thorough --scripts`. After changing a saved type, run `stet accept`.

## What's proved
About the arithmetic, which the server and the page share:
- The total is what's left after every concession, rounded up to a cent. The effective discount is the share of the full price that isn't paid, rounded up to 0.01%.
- Splitting a line, or swapping a discount for free months of equal value, changes neither.
- A revision is judged ready exactly when it's within both limits, or has no limits and is at full price. Otherwise the verdict says which limits it crosses. The room that's left is right to the cent.

About everything that the server can save:
- Only a manager sets limits, in their own name, and never on their own quote. Revising leaves the limits alone, and a quote with limits keeps its customer's name.
- A quote is only marked sent if it's ready, and only won if that same offer was sent. The check that Send makes passes every draft that's ready. That it's then saved is only tested.
- Only a quote's own salesperson revises, sends or closes it, and a closed one isn't revised.
- Only a manager changes the price list, and each price on a quote is the list's, or was on its previous revision.
- Each change to a quote adds to its history, under its author's name, and no entry is changed or removed.

A query can only look inside a saved quote or its history through one function, which is proved to let in just its salesperson and managers. That queries pass it the real caller, and that no count or refusal gives another's quote away, is only tested.

The proofs trust Stet's store and its sign-in, and don't rule out a panic, which would fail that one request.

## What's only tested
Everything on the page, including the wording of each limit and the customer's copy. So are the amounts of single lines, the totals above the list, what each history entry says, that a typed quote is saved as typed and keeps its prices, and accounts. The tests also cover screens that are out of date, people acting at once, lost replies, crashes, and 2,000 of the largest quotes.

## Reading the code
- share/ has the arithmetic. Start at pricing.stet, pricing_laws.stet and limits.stet.
- src/ is the server. state.stet and quote_rules.stet say what may be saved, and access.stet who may see and do what.
- site/ is the page, which starts in site/src/app.stet.

The page uses Stet's data table, diff view, dialogs, menus, tabs, toasts and combobox. The editor's lines are form fields and not the table's grid, which only reports a cell once it's finished, since the discount has to follow each keystroke. Revisions are a plain list with a bar each. Lines can't be reordered, so there's no sortable, and the side panel has a fixed width, so there are no panes.

## Putting it online
Stet's pages are experimental.

For a hosting service, run `stet release --verify --target x86_64-linux-gnu` and then `stet deploy docker`, which adds a Dockerfile and out/backup. Ship everything in out/, and give it these settings. `stet doc DEPLOY BACKUPS` has the rest.
- HOST=0.0.0.0 serves other machines, and PORT is 8080 by default. HOSTS lists the names that people call it by, separated by commas, such as notes.example.com or a router's nas.lan or nas.fritz.box. The server refuses any other, apart from an address or a local name such as localhost.
- STET_BEHIND_PROXY=https says that a proxy in front of it handles TLS. With no proxy, as on a local network, set it to `none`. Passwords and cookies then travel unencrypted.
- DATA is the folder that it saves in, which has to be on a disk that lasts. After the first start, set DATA_THERE=1, so that it won't start empty if that disk is missing. Back it up with `out/backup --from FOLDER --to NEW_FOLDER`, and never with cp.
- ADMIN_EMAIL and ADMIN_PASSWORD add an admin. Use an address that's yours, since its mail can reset the password. If no admin can sign in, a new address adds another.
- SMTP is the mail relay's HOST:PORT, and SMTP_LOGIN is user:password@HOST if it needs a login. MAIL_FROM is the sender's address, and SITE_URL is where a mail's links lead.
