# Sales Discount Desk

A quote desk that reduces every concession to one true discount. Salespeople build quotes from the price list, with discounts, free months and credits. A manager grants a quote a discount ceiling and a minimum total, and each later revision is ready to send or names the limit that it crosses. Without limits, neither a discount nor a price that's behind the list can go out. Limits can have a last day. A sent revision has a deadline and a copy to print for the customer, who can accept any offer that still stands. Each salesperson's quotes have references that count up, such as Q4821-17. NOTES.md has the rules.

## Starting it

    ADMIN_EMAIL=you@example.com ADMIN_PASSWORD=choose-a-password stet run --watch

Sign in at http://127.0.0.1:8081, add products under Price list, and invite a salesperson under People. `stet run` prints the invitation's link instead of mailing it. Nobody can join uninvited, and admins can demote or disable each other. This and the tests need Node 22.15 or later, and some tests need Chromium.

To check it, run `stet prove --thorough` and `stet test --thorough --scripts`. After changing a saved type, run `stet accept`.

## Its limits
- Days are counted at UTC−8 all year, wherever people are, so a last day ends at 08:00 UTC on the day after it. That's midnight in California in winter, and 1 a.m. in summer.
- Managers are trusted with the price list and with invitations. A manager can't sign their own quote, but can cut a list price, quote it and put it back, which leaves no history, or invite a second account and sign its quotes.
- Two people can have the same name, and signatures and histories show only names. So an admin can invite a second account with a colleague's name, and use it to sign their own quote.
- Nobody can correct a person's name once they've joined, and it's on each of their customers' copies.
- Nobody can win, lose or take over a leaver's quote, so an open one stays in the Open total.
- Disabling or demoting someone withdraws their open invitations, but people who have already joined stay. So do invitations from before the desk recorded who sent them, which belong to nobody until they're sent again or given another role. So when someone leaves, look through People, and withdraw or disable those by hand.
- There's no quota, since everyone is an invited colleague who can be disabled. One quote is known to work with 1,000 of the largest revisions, which take about 20 KB of the server's memory each. With 10,000 it doesn't open.
- A product keeps its price while it's on the quote, so a draft can't take today's price in one step. To get it, save a revision without the product and then add it again, or begin a new quote.
- Limits also let out a quote's old prices, in any quantity, even if the list rose after they were signed. The gap to the list doesn't count as a discount.
- Correcting a customer's name, by more than the spaces at its ends, means that the offers sent under the old name can't be won, even in time. Nothing warns of that, and once the quote has had limits the name can't be put back.
- A won quote can be reopened, revised and won again for less, within its limits. That needs no new signature, no manager is told, and only its history shows it. The deal that was won then drops out of the Won total, and once its deadline has passed it can't be won again until it's sent again. Reopen warns of that first.
- Each salesperson has a count of their own, so references don't show which of two people's quotes came first. A customer who has two from one salesperson can tell how many that person began in between. Quotes from before there were running numbers keep their references, which two of them can share.
- Going back to a backup gives out again the references of quotes that were begun after it, though customers may have those on paper. There's no way to skip numbers.
- So that quotes expire on an open screen, the server reads the list and its totals again every 2 seconds for each tab that's showing them. With 2,000 of the largest quotes, each of the two takes about 50 ms.

## What's proved
In these rules:
- A discount is measured against the prices on the quote, a person is an account, and a customer is the name that's typed on the quote. Names and units are compared without the spaces at their ends, and that just those are ignored is only tested. "Its limits", above, says what this leaves open.
- A line is *behind the list* if its product now has a higher price, or another unit or billing. That a lower price doesn't also count is only tested.
- An offer *still stands* if it was sent, its deadline hasn't passed, and it has the customer's name that the quote now has. One from before there were deadlines only stands while it's the latest.
- Whatever is said to be accepted is accepted from an up-to-date screen.
- Nothing is proved about the screens. That they show the right figures, references and warnings is only tested.

About the arithmetic, which the server and the page share:
- The total is what's left after every concession, rounded up to a cent. The effective discount is the share of the full price that isn't paid, rounded up to 0.01%.
- No offer overflows those sums, and no total is below zero or above the full price.
- At the same prices, splitting a line changes neither the total nor the discount. Nor does swapping a line's discount, or the overall one, for free months of equal value.
- Two offers count as the same exactly if they have the same customer, term, concessions and lines, in any order. They then have as many lines, and the same full price and total.
- A revision with limits is ready exactly when it's within both. One with none is ready exactly when it's at full price, with no line behind the list. Limits count through their last day, and then as none.
- A draft's status says that it's ready, that it needs limits, or which ones it crosses. Only a sent quote can be Expired.
- The room that's left within the limits is right to the cent.
- A day runs from 08:00 UTC to the next 08:00, from 1970 to 9999.

About every change that the server can save:
- Only a manager sets limits or moves their last day, in their own name, and never on their own quote. That day hasn't passed when it's signed.
- Revising leaves the limits alone. A quote that has had limits keeps its customer, even once they've ended.
- A revision is only sent, or sent again, if it's ready, and a customer's copy only ever has such an offer. Reopening only makes a quote Sent if its latest revision had been sent.
- Each sending has a deadline from today to 90 days on, which is later than any that the revision had. Nothing else moves a deadline.
- Neither a discount nor a line that's behind the list is sent, or sent again, without limits that last through the deadline.
- A quote is only won with an offer that still stands, exactly as it was sent.
- Only a quote's own salesperson revises, sends or closes it, and a closed one isn't revised. Only they ask for limits, and only they or a manager remove that request.
- A changed offer gets the next revision number, and nothing else changes the number. No revision is saved that's the same as the latest.
- A new quote's reference differs from that of every other quote on the desk, old or new. Its number is the next in a series that's its salesperson's alone, and nothing else uses up a number.
- A quote's series and number never change. How a reference is written is only tested, and so is that an older quote still has the one on its customer's paper.
- Only a manager changes the price list, and no product is deleted.
- A product goes on a quote at its list price, and not if it's retired. It keeps that one price while it's there, and an old price can't pass to another customer.
- Each change to a quote adds one entry to its history, which tells just that change, with its author and time. No entry is changed or removed.

About the calls that people make, in src/promises.stet:
- A new quote is saved as it was typed, for whoever typed it. A salesperson's first number is 1, and they never get a second series.
- Revising saves the customer, term, quantities and concessions that were typed. If that splits one line, or swaps a monthly line's concessions for equal ones, the total and the discount stay the same, whatever the price list now says.
- An open quote can be revised within limits that haven't ended, and then sent with no new signature, whatever the price list says. The revision has to change something, keep the customer, use products that the quote may have, and give no impossible free months or credit.
- A valid revision for another customer is accepted exactly if the quote has never had limits, and each product on it is still on sale at the quoted price, unit and billing. A product's new name makes no difference.
- Restore saves the earlier revision's term, quantities and concessions. It only gives a line another price, unit or billing after a warning that has that product with both prices. It then saves just the warning's offer, with the same verdict.
- A manager can grant limits on anyone else's open quote, unless the last day has passed, and the quote gets just what they typed. The grant has to name each product that's behind the list at that moment, with both prices.
- A salesperson can send the latest revision of their open quote, or send it again, if it's ready and the day is allowed. The quote and its history get that day.
- A copy's deadline is one that its revision was sent with. That it's the last of them is only tested.
- A salesperson can win their open quote with any offer that still stands, whatever its limits or the price list now say. That wins the revision that they named, and adds none. For an earlier revision, the proof assumes that the history has just one offer with that number.
- A closed quote whose latest revision was sent reopens as sent, with the same deadline, whatever its limits or the price list now say.
- A won quote whose winning offer is past its day only reopens if the call says that the warning was seen. Any other closed quote reopens with no warning.

About what a salesperson can learn, in src/privacy.stet:
- Other people's quotes make no difference to any answer or refusal that a salesperson gets, including the list, its totals and the request queue. That covers each of today's calls, one at a time. It leaves out creating a quote, and how long an answer takes.
- How many quotes other people have begun makes no difference to the reference that a salesperson gets. The exception is a first quote whose random series is already someone's, which takes another random one without saying so.
- No call, even one that's added later, can look inside a quote, its history or a salesperson's count, except for that salesperson or a manager. A later call could still give away that a quote exists, and whose it is.

The proofs trust Stet's store and its sign-in. Apart from an offer's sums, they don't rule out a panic, which would fail that one request.

## What's checked as it runs
Each change is checked for setting someone else's name, which only a manager may do, for putting an invitation in anyone's name but that of the manager who makes the change, and for giving a person a second series. The proofs about copies, splits and references rest on three facts: a history is never ahead of its quote, a product has one price on a quote, and a reference is never ahead of its series' count. Every change is proved to keep those true. Rows that another release saved are checked for them at the start, and the server won't start if they fail.

## What's only tested
Everything on the page, including the editor's preview, the limits and the day that each form opens with, the offers that "Mark won" lists, the wording of each limit, the editor's search for a product, that "What changed" shows every change, and the look of the customer's copy. So are the amounts of single lines, the list's statuses, totals and search, that they and the quote show the revision that was won, how the history is shown, and accounts, including that a leaver's invitations are withdrawn. It's also only tested that a valid new quote or restored revision is accepted, that Restore gives no needless warning, that each sent revision has a copy, and that creating a quote gives nobody else's away. src/model.tests compares the server with a plain model, over random rounds of haggling and waiting, and src/invitations.tests does so for invitations. src/upgrade.tests opens data that was written before there were deadlines, before there were running numbers, and before invitations belonged to anyone. The tests also cover screens that are out of date, decisions that arrive late, people acting at once, lost replies, crashes, generated requests that might panic, very long texts, 2,000 of the largest quotes, one with 1,000 of the largest revisions, and 2,000 open invitations.

`stet test` lists the request queue's two queries under "Not tested". That's the access test, which expects each read to show a salesperson something of their own, and their queue is always empty. It still fails if the queue leaks, as do two other tests in src/access.tests and the proof.

## Reading the code
- share/ has the arithmetic. Start at pricing.stet, pricing_laws.stet and limits.stet. days.stet and deadlines.stet have the calendar.
- src/ is the server. state.stet and quote_rules.stet say what may be saved, and access.stet who may see and do what. old_prices.stet finds the lines that are behind the list, and references.stet numbers the quotes. copy_rules.stet, reference_rules.stet, promises.stet and privacy.stet have the proofs that build on those.
- site/ is the page, which starts in site/src/app.stet.
- test/ runs the built program. Its play.sh starts the browser through scripts/chromium, which avoids a race as Chromium ends.

The page uses Stet's data table, diff view, dialogs, menus, tabs, toasts and combobox. The editor's lines are form fields and not the table's grid, which only reports a cell once it's finished, since the discount has to follow each keystroke. Revisions are a plain list with a bar each, and the offers under "Mark won" are radio buttons. Lines can't be reordered, so there's no sortable, and the side panel has a fixed width, so there are no panes.

## Putting it online
Stet's pages are experimental.

For a hosting service, run `stet release --verify --target x86_64-linux-gnu` and then `stet deploy docker`, which adds a Dockerfile and out/backup. Ship everything in out/, and give it these settings. `stet doc DEPLOY BACKUPS` has the rest.
- HOST=0.0.0.0 serves other machines, and PORT is 8080 by default. HOSTS lists the names that people call it by, separated by commas, such as notes.example.com or a router's nas.lan or nas.fritz.box. The server refuses any other, apart from an address or a local name such as localhost.
- STET_BEHIND_PROXY=https says that a proxy in front of it handles TLS. With no proxy, as on a local network, set it to `none`. Passwords and cookies then travel unencrypted.
- DATA is the folder that it saves in, which has to be on a disk that lasts. After the first start, set DATA_THERE=1, so that it won't start empty if that disk is missing. Back it up with `out/backup --from FOLDER --to NEW_FOLDER`, and never with cp.
- ADMIN_EMAIL and ADMIN_PASSWORD add an admin. Use an address that's yours, since its mail can reset the password. If no admin can sign in, a new address adds another.
- SMTP is the mail relay's HOST:PORT, and SMTP_LOGIN is user:password@HOST if it needs a login. MAIL_FROM is the sender's address, and SITE_URL is where a mail's links lead.

Back up before each upgrade, since an older release may refuse what a newer one has saved (`stet doc STORE-MIGRATIONS.back`).
