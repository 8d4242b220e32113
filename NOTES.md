# Notes

## Open questions
There are none.

## Rules that always hold

### Who may see and do what
| Person | Sees | Does |
|-|-|-|
| A visitor | The sign-in form | Nothing. People join by invitation |
| A salesperson | The price list, and their own quotes | Writes, revises, sends and closes their own quotes, and asks for limits |
| A manager | Also everyone's quotes, and the list of people | Also keeps the price list, sets the limits of other people's quotes, and invites or disables salespeople |
| An admin | The same as a manager | Also gives out roles |

### The discount
1. The effective discount is the share of the full price that the customer doesn't pay, whatever
   form the concessions take.
2. Splitting a line never changes the effective discount.
3. Swapping a discount for free months of equal value never changes the effective discount.
4. A total is never below zero or above the full price, and rounding never hides a discount.

### The limits
5. A revision within its limits is ready to send, with no new signature, whatever the price list
   does. Any other is still saved, and names each limit that it crosses. Exactly on a limit is within
   it. After their last day, a quote is judged as if it had no limits.
6. Revising a quote never changes its limits.
7. Only a manager sets limits or moves their last day, in their own name. Nobody does either on
   their own quote, not even a manager or an admin.
8. Limits that were granted for one customer can't be used for another, even once they've ended.
9. Nothing is sent unless it's ready to send, and nothing is won unless it was sent. A customer's
   copy has just the offer that was sent.
10. Without limits, nothing is newly sent with a discount, or with an old price. A line has one, and
    is behind the list, for as long as its product lists at a higher price, or with another unit or
    billing. A lower price, a new name or retirement doesn't count.

### The records
11. A salesperson sees only their own quotes, and can't tell what others exist.
12. A quote stays with whoever began it, and only they revise, send or close it, or ask for limits.
    Only a manager answers a request.
13. Only a manager changes the price list, and every price on a quote came from that list. A product
    keeps its price for as long as it stays on the quote, even if it's repriced or retired.
14. A closed quote isn't revised.
15. Every change to a quote goes in its history, under the name of whoever made it, and the history
    is never rewritten. Each entry tells just the change that was made.
16. Revisions are numbered from 1 with no gaps, and a number always stands for the same offer. None
    is saved that has the latest one's customer, term, concessions and lines, in whatever order and
    however they got there. Splitting a line, joining two, swapping a discount for free months, and
    swapping a product for another that reads the same are changes. One that changes what the
    customer gets or pays never shows as "No changes".
17. Restore makes a new revision from an earlier one, priced as if it were typed in again. It never
    gives a line a higher or lower price, or another unit or billing, until the salesperson has been
    told each such product with both prices, and the new total, effective discount and verdict. Going
    ahead saves just that, or nothing if the warning is out of date. Any other Restore is one click.

### The deadlines
18. A quote is only won with exactly an offer that its customer was sent, and never after that
    offer's deadline. Until then, it can be won with no new signature.
19. No discount or old price is sent, or sent again, with a deadline beyond the limits that allow it.
20. Only sending a revision again moves its deadline, and only to a later day.

### The references
21. No new quote has the same reference as any other quote on the desk.
22. A quote's reference never changes.

### The invitations
23. An invitation belongs to whoever last sent it or changed its role. Disabling or demoting them
    withdraws it, even if they could still send it, and undoing that doesn't bring it back.

## Other rules

### Amounts and names
- Amounts are in US dollars. A total is rounded once, up to the next cent, and the effective discount
  up to a hundredth of a percent. The lines' amounts are rounded so that they add up, so two equal
  lines can differ by a cent.
- Concessions apply in this order: free months, a line's discount, the overall discount, the credit.
  A credit can't be more than what's left to pay.
- Only a monthly product can have free months. They're part of the term, and can't be more than it.
- A quote has 1 to 50 lines and a term of 1 to 60 months. A quantity is at most 100,000, and a list
  price is from $0.01 to $1,000,000.
- Spaces at either end of a customer's name, a product's name or a unit are never a difference, in
  any rule here. That includes tabs and no-break spaces. Capitals and inner spaces do count.

### The price list
- Products are retired and not deleted, and their names have to differ by more than capitals.
- A quote says where the list now differs from it, once for each product and with both prices. If
  that's why it needs limits, it says so beside the verdict.
- A product that's renamed keeps its old name on the quotes that have it, and on their copies. Their
  editor finds it by either name, and offers it as "Gold (now Premium)".

### Revising
- The editor only offers to swap a discount and free months when they're worth exactly the same.
- On a narrow screen, the editor keeps the effective discount and the verdict in sight.
- A customer's name can be corrected until the quote has had limits, or has a product that has since
  been retired or given another price, unit or billing.
- Every revision is shown against today's limits and price list, and only the latest can be sent.
- "What changed" on a revision's page covers the customer, the term and the concessions, and each
  line's product, quantity, price, unit and billing. It marks a product that replaces one which reads
  the same as "(another product)".

### Asking and granting
- The minimum total is for the whole term, with one-time charges and without tax.
- Limits last until a manager replaces them, or through their last day if they have one. That day is
  today or later when it's signed, and the quote says when they ended.
- A manager can set limits without being asked, and can tighten them or end them sooner.
- A quote has at most one request, which names no day. It lasts through revisions, until it's answered
  or replaced or the quote is closed. Meanwhile the old limits hold.
- A salesperson can only ask for the limits that a quote already has if those have a last day.
- While no request waits, a quote shows a manager's latest answer, unless that's a grant with no note.
- "Change limits" opens with the limits that the quote has. While a request waits, the forms open
  with that. Otherwise a first grant or a request opens with the least that the revision needs. The
  manager's form always opens with the last day that the limits have, even one that has passed.
- The form in which a manager signs names each old price, and the list's. If those change while a
  manager is granting or declining, the manager is stopped once, to look again.

### Sending, winning and reopening
- Sending takes a "valid until" day, from today to 90 days on. The form opens 30 days on, or at the
  nearest day that's allowed. The copy, the quote, its revisions and its history show the day.
- A revision that was sent keeps its copy, whatever the list, the limits or the date. After its day
  it shows as Expired, and so does an open quote whose latest revision it is, which stays open.
- An open quote's latest revision can be sent again, if it would be ready as a draft. It keeps its
  number, and its copy has the new day and the date of that sending.
- The dates of a signature and of a copy are the desk's days, and not the reader's.
- "Mark won" offers each revision that can be won, and is one click if that's just the latest.
- Winning adds no revision. The quote, the list and the Won total show the revision that was won,
  which never expires.
- A revision that was sent before there were deadlines has none, and can only be won while it's the
  latest. Sending it again gives it one, which may be any day that a draft could have.
- A closed quote can be reopened, with its limits, at its latest revision. That's sent or expired if
  it had been sent, and otherwise a draft. Quotes are never deleted.
- If the offer that was won is past its day, Reopen first says that it has expired and can't be marked
  won again as it stands. Going ahead can't be undone. Any other Reopen is one click.

### References and search
- A reference such as Q4821-17 is a salesperson's series and then their own running number, which
  starts at 1. A quote that's refused uses up no number, and nor does one from before there were
  running numbers, whose reference is like Q-3FA2C1.
- A series is drawn at random with a person's first numbered quote, and stays theirs whatever their
  name or role. It has four digits, or seven if the desk is running out of those.
- A search of the list of quotes can be up to 500 characters. If a word in it is the whole reference
  of a quote that the person can see, in capitals or not, it doesn't match longer references, whatever
  the filters or the other words. It still matches names.
