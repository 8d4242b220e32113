# Reviews

## January 8, 2027, at 993d1d3

One small bug. I found no wrong total, leak, panic or lost data.

### The bug

**A revision that changes nothing is saved, if a line was removed and added back.**
- **Input.** Ann sends Acme 10 seats at $50 for 12 months. She presses Revise, removes the line, adds
  the same product again, types 10 as its quantity, and saves.
- **The right answer** is "That's the same as revision 1.", which she gets if she saves without
  touching the line. NOTES.md says that a revision "that changes nothing is refused".
- **What it did.** It saved revision 2, whose own page says "No changes". The quote went from Sent to
  "Ready to send". Revision 1 kept its copy, and "Mark won" was still there.
- **Why someone would do it.** It's the obvious way to try for today's price. With the list raised to
  $60 after the sending, the same steps saved revision 2 at $50, and the Sent quote became "Needs limits".

### For the owner to decide
I saw each of these happen. None breaks a rule as NOTES.md and README.md give it.
1. **Limits let out an old price that no manager saw, in any quantity.** Mo granted 0% and a $600
   minimum on 1 seat at $50, with no last day, and the list then rose to $100. Ann revised to 1,000
   seats for 60 months and sent it. That's $3,000,000 against $6,000,000 at list, and shows as 0% off.
   Should a price rise after the signature need a new one?
2. **A manager can discount their own quote with no signature or trace.** Mo cut the seat from $50 to
   $5, sent his own quote, put the price back and won it. The Won total shows 0% off, and no history
   has the cut. Should the price list keep a history?
3. **Correcting the customer's name can strand an offer that's still in time.** Ann sent revision 1 to
   "Bolt", corrected that to "Bolt Inc" in revision 2, and got a $10,000 minimum. Revision 1, at $6,000,
   then couldn't be won, the name couldn't be put back, and Restore gave a draft under the minimum.
   Nothing warned her. Should the correction warn, or keep earlier offers winnable?
4. **Going back to a backup gives references out again.** A quote that was begun after a copy of the
   data was Q4778-19. Started from that copy, the server gave Q4778-19 to another customer. The first
   may have it on paper. Should there be a way to skip numbers after a restore?
5. **Nobody can correct a person's name** once they've joined, and it's on each of their customers'
   copies. The ticket's case 2 assumes that Ann can. Is that wanted?

### What I tried
- **The built server:** a visitor, another salesperson and a disabled one on Ann's quote; inviting or
  withdrawing someone who has joined or who outranks you; 200 new quotes from 16 callers at once; one call
  repeated at once, and after a kill; a data file cut short, which stops the start and says why; a huge
  minimum and a last day in 9999; and 30,000 quotes, which list in about 0.1 s, with 3,000 products.
- **The page, in scenes:** two new quotes in two tabs; an editor that's overtaken by another revision,
  a new billing or a retirement; lost replies and a reload; double clicks, also in Chromium; a draft
  left for the next person to sign in; odd addresses; numbers typed in English and German; and an offer
  that expires while "Mark won" is open. The editor agreed with the server on 60 random offers of up to
  50 lines, each on its limits or 0.01% over.
- **Search:** whole references with other dashes and spaces, and names with accents, quotes or Japanese.
- **The proofs,** with two slips in a scratch copy. Counting a lower list price as behind, and cutting
  old references to five characters, both left every claim proved. So those two are only tested.

## January 8, 2027, a second review, at 078d21e

One more small bug. I found no wrong total, leak, panic or lost data. The code is as it was at the
review above, so that review's bug and questions are still open.

### The bug

**A revision's page says "No changes" when a one-time charge has become a monthly one.**
- **Input.** Mo lists Support at $500 a site, once, and Ann quotes one to Acme for 12 months. Mo retires
  it, to sell Support at $500 a site a month. A retired product's name is still taken, so he renames the
  old one "Support (old)" and adds the new one. Ann revises: she removes her line, adds the monthly
  Support and saves. She opens revision 2.
- **The right answer.** "What changed since revision 1" shows that Support is now billed monthly. That
  took the total from $500 to $6,000, and this is where a manager would look for the reason.
- **What it did.** It said "No changes", under the right total of $6,000.00. Unlike in the bug above,
  the two offers really differ.

### For the owner to decide
I saw each of these happen. None breaks a rule as NOTES.md and README.md give it.
1. **An admin can sign their own quote in a colleague's name.** Pat, an admin, invited a second account
   as a manager with the same name as Mo, and used it to grant a 100% ceiling on Pat's own quote. The
   signature and the history have only Mo's name. A manager can likewise add a second Ann, and sign
   her quotes. README.md allows second accounts, but should two people be able to share a name?
2. **A leaver's deal can never be won or lost.** Bo sent a $12,000 quote and was disabled. A manager
   and an admin were both refused, so if the customer accepts, it stays in the Open total for good.
   Should a manager be able to close such a quote, or hand it on?
3. **A space that nobody can see counts as a change.** Phone keyboards often add one.
   - Ann sent revision 1 to "Acme ", and typed "Acme" in revision 2. "Mark won" was gone, though the
     offer was still in time, and the server says "Revision 1 was sent to Acme , and not to Acme."
   - Mo changed a product's unit from "seat " to "seat". A full-price draft became "Needs limits", since
     it's "quoted at $50.00 per seat a month, but now lists at $50.00 per seat a month."

   Should spaces at either end be ignored, as they are when two products' names are compared?
4. **A deal that's been won can be cut, with no manager told.** Ann won $12,000 under a 30% ceiling. She
   reopened it, revised, sent and won it again, and the Won total became $8,400. Only that quote's
   history shows it. Should winning end the limits?
5. **Disabling someone leaves their invitations working.** Pat invited another address as an admin, and
   was disabled. The link still worked, and gave an admin. Should those invitations be withdrawn?
6. **Renaming a product gets in the way of the quotes that have it.** Gold became Premium at the same
   price. In such a quote's editor, "Premium" gets "No product has that name." Correcting the customer
   is refused because "This quote has old prices", which it doesn't. Should a new name count at all?

### What I tried
Most of this was in Chromium, against the built server.
- **Paper and phones:** a copy of 50 lines printed from dark mode, and the copy and the list on a phone.
- **Screens that are overtaken:** a request or a revision that changes under an open dialog; a price
  that changes just before Save; Back with a dialog open, and after signing out; and a manager who's
  demoted or disabled with a quote open. The same line split on two devices merges to 30 seats from 20,
  but the editor shows that and stops the first Save.
- **Typing:** a draft and its note that are left, or reloaded; names with markup, line breaks, invisible
  characters or Hebrew; and odd numbers and years.
- **Privacy on the wire:** a salesperson's live connection got nothing while another began quotes, and
  the headers of their replies have no count.
- **Accounts:** two admins demoting each other at once, 40 times; odd and repeated addresses; a disabled
  invitee; and an invitation made while mail was down, which arrived after a restart.
- **The store:** a data file that can't grow, which refused the save and lost no quote or number; and a
  second server on the same data, which doesn't start.
- **Size:** 3,000 waiting requests, and 20 open lists of 20,000 quotes, with saves still under 0.1 s.
  README.md's limit holds: a quote with 10,000 of the largest revisions says "Something went wrong."
  The server still answers for 6,000 of those, and a quote with 20,000 of one line opens.
