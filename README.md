# Sales Discount Desk

This is a web app for a sales team whose customers haggle. A salesperson builds a quote from the price list, and the desk reduces its discounts, free months and credit to one *effective discount*. A manager signs the quote's *limits*, which are a ceiling on that discount and a minimum total. The salesperson can then revise and send the quote as often as they like, with no new signature, and a revision that goes too far names the limit that it crosses.

A quote keeps its prices when the list changes. If the list has risen, that's an *old price*, which needs a signature just as a discount does. Each offer that's sent has a deadline, and the customer can accept any whose deadline hasn't passed. NOTES.md has the exact rules.

## From starting it to a won quote

You need Stet, and Node 22.15 or later. Start the server from this folder:

    ADMIN_EMAIL=you@example.com ADMIN_PASSWORD=choose-a-password stet run

You'll be the manager in one browser window, and Ann, who sells, in a private one.

1. Open http://127.0.0.1:8080, and sign in with that address and password.
2. Under **Price list**, press **New product**. Add Platform at 50 for each seat, billed monthly.
3. Under **People**, press **Invite someone**, and invite Ann at ann@example.com. The server prints her link, since it has no mail settings yet. Open that in the private window, set a password, and sign in with it.
4. As Ann, press **New quote**. Name Acme as the customer, add Platform, and give its line a quantity of 100 and a discount of 10. Leave the term at 12 months, and save. The quote comes to $54,000.00 of $60,000.00, and says "Needs limits".
5. As the manager, open Acme under **Quotes**, and press **Grant limits**. Enter a ceiling of 25 and a minimum of 40000, and press **Sign and grant**.
6. As Ann, press **Revise**, clear the discount, give 3 free months, and save. That's 25% off, or $45,000.00, and it's "Ready to send".
7. Revise it again, and put the discount of 10 back as well. The total is now $40,500.00, and the quote says "The 32.5% discount is over the 25% ceiling by $4,500.00."
8. Open **Revision 2**, and press **Restore as the latest**. Press **Mark sent and get copy**, and then **Mark sent**. That gives you the customer's copy to print or save, since the desk doesn't mail customers.
9. Go **Back to the quote**, and press **Mark won**. Under **Quotes**, the Won total is $45,000.00, and the manager has signed just once.

## Its limits

**People**
- Managers are trusted with the price list and with invitations. A manager can't sign their own quote, but can cut a list price, quote it and put it back, which leaves no history. They can also invite a second account and sign its quotes.
- Any admin can demote or disable the others.
- Signatures and histories show only names, which two people can share. So an admin can invite a second account with a colleague's name, and use it to sign their own quote.
- Nobody can correct a person's name once they've joined, and it's on each of their customers' copies.
- Nobody can win, lose or take over a leaver's quote, so an open one stays in the Open total.
- The people whom a leaver invited stay if they've joined. So do invitations from before the desk recorded who sent them, until they're sent again or given another role. When someone leaves, look through People for both.

**Quotes**
- Days are counted at UTC−8 all year, wherever people are. A last day ends at 08:00 UTC on the day after it, which is midnight in California in winter, and 1 a.m. in summer.
- A draft can't take today's price in one step. Save a revision without the product and then add it again, or begin a new quote.
- Limits also let out a quote's old prices, in any quantity, even if the list rose after they were signed. The gap to the list doesn't count as a discount.
- Once a customer's name is corrected, the offers that were sent under the old name can't be won. Nothing warns of that, and once the quote has had limits the name can't be put back.
- A won quote can be reopened, revised and won again for less, within its limits. No manager is told, and only its history shows it. The first deal drops out of the Won total, and after its deadline it can't be won until it's sent again.
- Each salesperson's references count up by themselves, so they don't show which of two people's quotes came first. A customer who has two can tell how many that person began in between. Two quotes from before there were running numbers can share a reference.
- Going back to a backup gives out again the references of the quotes that were begun after it, and there's no way to skip numbers.

**Size**
- There's no quota, since everyone is an invited colleague who can be disabled. A quote works with 1,000 of the largest revisions, which take about 20 KB of the server's memory each. With 10,000 it doesn't open.
- So that quotes expire on an open screen, the server reads the list and its totals every 2 seconds for each tab that shows them. With 2,000 of the largest quotes, each of the two takes about 50 ms.

## What's proved

These hold for every input, on the server and in the arithmetic that it shares with the page. A person here is an account, and a customer is the name on the quote. Whatever is said to be accepted is accepted from an up-to-date screen. The top of src/promises.stet lists the proof of each numbered rule in NOTES.md.

- **The discount.** The total is what's left after every concession, rounded up to a cent, and it's never below zero or above the full price. The effective discount is the share of the full price that isn't paid, rounded up to 0.01%. At the same prices, splitting a line changes neither figure, and nor does swapping a discount for free months of equal value.
- **The verdict.** A revision is ready exactly when it's within both limits, which count through their last day. With no limits, it's ready exactly when it's at full price and has no old price. The room that's left is right to the cent, and each day begins at 08:00 UTC.
- **Signing.** Only a manager sets limits, in their own name, and never on their own quote. The quote gets just what they typed, and the call that signs has to name each old price. Revising leaves the limits alone, and neither limits nor old prices pass to another customer.
- **Revising.** Only a quote's salesperson revises, sends or closes it, and a closed quote isn't revised. A revision is saved as it was typed, under the next number, and never if it's the same as the latest. A valid one for the same customer and within the limits is accepted, and can be sent with no new signature. Restore saves the earlier terms, and only changes a price if it's sent back a warning that has both prices.
- **Prices.** Only a manager changes the price list, and no product is deleted. A product goes on a quote at its list price, and keeps that price while it's there.
- **Sending.** A revision is only sent if it's ready, and a customer's copy only has such an offer. Its deadline is from today to 90 days on, and only sending it again moves that, to a later day. No discount or old price is sent for longer than its limits last.
- **Winning and reopening.** A quote is only won with an offer that its customer was sent, and not after its deadline. Until then, winning is accepted, whatever the limits or the list now say. For an earlier revision, that assumes that the history has just one offer with its number. An offer from before there were deadlines can only be won while it's the latest. Reopening gives no offer more time, and a won offer that has expired only reopens if the call says that the warning was seen.
- **The records.** Each change to a quote adds one entry to its history, which tells just that change, with its author and time. No entry is changed or removed. A new quote gets its salesperson's next number, which never changes, and no other quote has its reference.
- **Privacy.** Other people's quotes make no difference to any answer or refusal that a salesperson gets from one of today's calls. That leaves out how long an answer takes, and most of creating a quote. A new quote's reference is covered, unless a person's first quote draws a series that's taken. No call, even one that's added later, can look inside a quote except for its salesperson or a manager. A later call could still give away that a quote exists, and whose it is.

The proofs trust Stet's store and its sign-in. Apart from an offer's sums, they don't rule out a panic, which would fail that one request. Some assume that a history is never ahead of its quote, that a product has one price on a quote, and that no reference is ahead of its count. Every change is proved to keep those true, and the server won't start on another release's rows if they aren't.

Three rules are checked on every change, and aren't proved. Only a manager sets someone else's name, an invitation belongs to the manager who last changed it, and nobody has two series of references.

## What's only tested

Nothing about the screens is proved. Their figures, wording, warnings and buttons are only tested, and so are "What changed" and the look of the customer's copy.

On the server, these are only tested:
- Accounts work, and a leaver's invitations are withdrawn.
- The list's statuses, totals and search are right, and they and the quote show the revision that was won.
- A lower list price isn't an old price, and just the spaces at the ends of a name are ignored.
- A valid new quote or Restore is accepted, Restore gives no needless warning, and creating a quote gives nobody else's away.
- Each sent revision has a copy, with its last deadline. References are written as they should be, and an older quote keeps the one on its customer's paper.

The tests compare the server with plain models of haggling and of invitations, and open data that three earlier releases wrote. They also cover stale screens, people acting at once, lost replies, crashes, generated requests and the largest inputs. src/walkthrough.tests follows the example above.

To check it all, run `stet prove --thorough` and then `stet test --thorough --scripts`, which needs Chromium. That lists the request queue's two queries under "Not tested", because a salesperson's queue is always empty. The tests and the proof still fail if it leaks.

## Reading the code

The arithmetic is in share/, the server in src/ and the page in site/. AGENTS.md says where to start, and what to keep in mind.

The page uses Stet's data table, diff view, dialogs, menus, tabs, toasts and combobox. The editor's lines are form fields and not the table's grid, since the discount has to follow each keystroke. Revisions are a plain list with a bar each, and the offers under "Mark won" are radio buttons. Lines can't be reordered and the side panel has a fixed width, so there's no sortable and there are no panes.

## Putting it online
Stet's pages are experimental.

For a hosting service, run `stet release --verify --target x86_64-linux-gnu` and then `stet deploy docker`, which adds a Dockerfile and out/backup. Ship everything in out/, and give it these settings. `stet doc DEPLOY BACKUPS` has the rest.
- HOST=0.0.0.0 serves other machines, and PORT is 8080 by default. HOSTS lists the names that people call it by, separated by commas, such as notes.example.com or a router's nas.lan or nas.fritz.box. The server refuses any other, apart from an address or a local name such as localhost.
- STET_BEHIND_PROXY=https says that a proxy in front of it handles TLS. With no proxy, as on a local network, set it to `none`. Passwords and cookies then travel unencrypted.
- DATA is the folder that it saves in, which has to be on a disk that lasts. After the first start, set DATA_THERE=1, so that it won't start empty if that disk is missing. Back it up with `out/backup --from FOLDER --to NEW_FOLDER`, and never with cp.
- ADMIN_EMAIL and ADMIN_PASSWORD add an admin. Use an address that's yours, since its mail can reset the password. If no admin can sign in, a new address adds another.
- SMTP is the mail relay's HOST:PORT, and SMTP_LOGIN is user:password@HOST if it needs a login. MAIL_FROM is the sender's address, and SITE_URL is where a mail's links lead.

Back up before each upgrade, since an older release may refuse what a newer one has saved (`stet doc STORE-MIGRATIONS.back`).
