# Sales Discount Desk

A quote desk that reduces every concession to one true discount. Salespeople build quotes from the price list, with discounts, free months and credits. A manager grants a quote a discount ceiling and a minimum total, and each later revision is ready to send or names the limit that it crosses. Without limits, neither a discount nor a price that's behind the list can go out. Limits can have a last day. A sent revision has a deadline and a copy to print for the customer, who can accept any offer that still stands. Each salesperson's quotes have references that count up, such as Q4821-17. NOTES.md has the rules.

## Starting it

    ADMIN_EMAIL=you@example.com ADMIN_PASSWORD=choose-a-password stet run --watch

Sign in at http://127.0.0.1:8081, add products under Price list, and invite a salesperson under People. `stet run` prints the invitation's link instead of mailing it. Nobody can join uninvited, and admins can demote or disable each other. This and the tests need Node 22.15 or later, and some tests need Chromium.

To check it, run `stet prove --thorough` and `stet test --thorough --scripts`. After changing a saved type, run `stet accept`.

## Its limits
- Days are counted at UTC−8 all year, wherever people are, so a last day ends at 08:00 UTC on the day after it. That's midnight in California in winter, and 1 a.m. in summer.
- Managers are trusted with the price list and with invitations. A manager can't sign their own quote, but can cut a list price, quote it and put it back, which leaves no history, or invite a second account and sign its quotes.
- There's no quota, since everyone is an invited colleague who can be disabled. One quote is known to work with 1,000 of the largest revisions, which take about 20 KB of the server's memory each. With 10,000 it doesn't open.
- A product keeps its price while it's on the quote, so a draft can't take today's price in one step. To get it, save a revision without the product and then add it again, or begin a new quote.
- A won quote can be reopened and revised within its limits, with no new signature, and its history shows that. The deal that was won then drops out of the Won total, and once its deadline has passed it can't be won again until it's sent again. Reopen warns of that first.
- Each salesperson has a count of their own, so references don't show which of two people's quotes came first. A customer who has two from one salesperson can tell how many that person began in between. Quotes from before there were running numbers keep their references, which two of them can share.
- So that quotes expire on an open screen, the server reads the list and its totals again every 2 seconds for each tab that's showing them. With 2,000 of the largest quotes, each of the two takes about 50 ms.

## What's proved
About the arithmetic, which the server and the page share:
- The total is what's left after every concession, rounded up to a cent. The effective discount is the share of the full price that isn't paid, rounded up to 0.01%.
- No offer overflows those sums, and no total is below zero or above the full price.
- At the same prices, splitting a line changes neither the total nor the discount. Nor does swapping a line's discount, or the overall one, for free months of equal value.
- A revision is judged ready exactly when it's within both limits, or has no limits and is at full price with no line behind the list. The server counts limits through their last day, and then as none. Any other verdict says which limits it crosses, or that it needs some, and a draft's status is that verdict. Only a sent quote can show as Expired. Which limits, old prices and days a screen passes in is only tested. The room that's left is right to the cent.
- A day runs from 08:00 UTC to the next 08:00, from 1970 to 9999.

About every change that the server can save:
- Only a manager sets limits or moves their last day, in their own name, and never on their own account's quote. That day hasn't passed when it's signed. Revising leaves the limits alone, and a quote with limits keeps its customer's name, even once they've ended.
- A revision is only sent, or sent again, if it's ready. A quote is otherwise only marked sent when it's reopened with a latest revision that was sent. A customer's copy only ever has an offer that was ready when it was sent.
- Each sending has a deadline from today to 90 days on, which is later than any that the revision had. Nothing else moves a deadline.
- A discount is never sent, or sent again, without limits that last through its deadline. Nor is a line whose product now lists at a higher price, or with another unit or billing.
- A quote is only won with its latest revision, if that's sent and its deadline hasn't passed, or with exactly an earlier one that has the same customer and was sent with a deadline that hasn't passed.
- Only a quote's own salesperson revises, sends or closes it, and a closed one isn't revised. Only they write its request, and only they or a manager remove that.
- A changed offer gets the next revision number, and nothing else changes the number.
- A new quote's reference reads differently from that of every other quote, old or new, and no quote's reference changes. Its number is the next in a series that's its salesperson's alone, and nothing else uses up a number. That each screen shows it, and its form and length, are only tested.
- Only a manager changes the price list, and no product is deleted. A product goes on a quote at its list price, and not if it's retired. It keeps that one price while it's there, and an old price can't pass to another customer.
- Each change to a quote adds one entry to its history, which tells just that change, with its author and time, and belongs to the quote's salesperson. No entry is changed or removed.

About the calls that people make, in src/promises.stet:
- Revising saves the customer, term, quantities and concessions that were typed. If that splits one line, or swaps a monthly line's concessions for equal ones, the saved total and discount stay the same, whatever the price list now says.
- A revision within its granted limits is accepted, and can then be sent with no new signature, whatever the price list says. That's for an open quote, limits that haven't ended, a day that's allowed and an up-to-date screen. The revision has to change something, keep the customer, use products that the quote may have, and give no impossible free months or credit.
- A new quote is saved as it was typed, for whoever typed it. A restored one has the earlier revision's term, quantities and concessions.
- A salesperson's first running number is 1, and they only get a new series if they have none.
- Restore only gives a line another price, unit or billing if the call brings a warning that has that product with both prices. It then saves just the warning's offer, with the same verdict.
- A grant is only accepted if the call names each product that's behind the list, with both prices. That the page shows these, and Restore's warning, is only tested.
- A closed quote whose latest revision was sent reopens as sent, with the same deadline, whatever its limits or the price list now say.
- A won quote whose winning offer is past its day only reopens if the call says that the warning was seen. A lost one, or a won one whose offer is still in time, reopens without that. That the page shows the warning is only tested.
- A salesperson can send the latest revision of an open quote of theirs, or send it again, if it's ready and the day is allowed. The quote and its history get that day. A copy's day is one that its revision was sent with, and that it's the last of them is only tested.
- A salesperson can win their open quote with any offer that still stands, whatever its limits or the price list now say. That wins the revision that they named, and adds none. For an earlier revision, the proof takes it as given that the history has just one offer with that number.
- A manager's grant on someone else's open quote is accepted unless its last day has passed, with the limits and the day that they typed.

About what a salesperson can learn, in src/privacy.stet:
- Other people's quotes make no difference to any query's reply or refusal, including the list, its totals and the request queue. The same goes for each mutation that names a quote. The proof lists today's exports, and takes one call at a time. It leaves out creating a quote, and how long a reply takes.
- How many quotes other people have begun makes no difference to the reference that a salesperson gets. The exception is a first quote whose random series is already someone's, which takes another random one without saying so.
- Any export, even a later one, can only look inside a saved quote or its history, or at a salesperson's count, through one function, which lets in just its salesperson and managers.

A discount is measured against the prices on the quote, and a person is an account. "Its limits", above, says what this leaves open.

The proofs trust Stet's store and its sign-in. Apart from an offer's sums, they don't rule out a panic, which would fail that one request.

## What's checked as it runs
Each change is checked for setting someone else's name, which only a manager may do, and for giving a person a second series. The proofs about copies, splits and references rest on three facts: a history is never ahead of its quote, a product has one price on a quote, and a reference is never ahead of its series' count. Every change is proved to keep those true. Rows that another release saved are checked for them at the start, and the server won't start if they fail.

## What's only tested
Everything on the page, including the editor's preview, the limits and the day that each form opens with, the offers that "Mark won" lists, the wording of each limit and the look of the customer's copy. So are the amounts of single lines, the list's statuses, totals and search, that they and the quote show the revision that was won, how the history is shown, and accounts. It's also only tested that a valid new or restored quote is accepted, that Restore gives no needless warning, that each sent revision has a copy, and that creating a quote gives nobody else's away. src/model.tests compares the server with a plain model, over random rounds of haggling and waiting. src/upgrade.tests opens data that was written before there were deadlines, and before there were running numbers. The tests also cover screens that are out of date, decisions that arrive late, people acting at once, lost replies, crashes, generated requests that might panic, very long texts, 2,000 of the largest quotes, and one with 1,000 of the largest revisions.

`stet test` lists the request queue's two queries under "Not tested". That's the access test, which expects each read to show a salesperson something of their own, and their queue is always empty. It still fails if the queue leaks, as do two other tests in src/access.tests and the proof.

## Reading the code
- share/ has the arithmetic. Start at pricing.stet, pricing_laws.stet and limits.stet. days.stet and deadlines.stet have the calendar.
- src/ is the server. state.stet and quote_rules.stet say what may be saved, and access.stet who may see and do what. old_prices.stet finds the lines that are behind the list, and references.stet numbers the quotes. copy_rules.stet, reference_rules.stet, promises.stet and privacy.stet have the proofs that build on those.
- site/ is the page, which starts in site/src/app.stet.
- test/ runs the built program. Its play.sh starts the browser through scripts/chromium, which avoids a race as Chromium ends.

The page uses Stet's data table, diff view, dialogs, menus, tabs, toasts and combobox. The editor's lines are form fields and not the table's grid, which only reports a cell once it's finished, since the discount has to follow each keystroke. Revisions are a plain list with a bar each, and the offers under "Mark won" are radio buttons. Lines can't be reordered, so there's no sortable, and the side panel has a fixed width, so there are no panes.

## Putting it online
Stet's pages are experimental.

For a hosting service, run `stet release --verify --target x86_64-linux-gnu` and then `stet deploy docker`, which adds a Dockerfile and out/backup. Ship everything in out/, and give it these settings. `stet doc DEPLOY BACKUPS` has the rest.
- HOST=0.0.0.0 serves other machines, and PORT is 8080 by default. HOSTS lists the names that people call it by, separated by commas, such as notes.example.com or a router's nas.lan or nas.fritz.box. The server refuses any other, apart from an address or a local name such as localhost.
- STET_BEHIND_PROXY=https says that a proxy in front of it handles TLS. With no proxy, as on a local network, set it to `none`. Passwords and cookies then travel unencrypted.
- DATA is the folder that it saves in, which has to be on a disk that lasts. After the first start, set DATA_THERE=1, so that it won't start empty if that disk is missing. Back it up with `out/backup --from FOLDER --to NEW_FOLDER`, and never with cp.
- ADMIN_EMAIL and ADMIN_PASSWORD add an admin. Use an address that's yours, since its mail can reset the password. If no admin can sign in, a new address adds another.
- SMTP is the mail relay's HOST:PORT, and SMTP_LOGIN is user:password@HOST if it needs a login. MAIL_FROM is the sender's address, and SITE_URL is where a mail's links lead.

Back up before each upgrade, since an older release may refuse what a newer one has saved (`stet doc STORE-MIGRATIONS.back`).
