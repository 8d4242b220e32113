# Reviews

## January 8, 2027, at 993d1d3

One small bug. I found no wrong total, leak, panic or lost data.

### The bug

**A revision that changes nothing is saved, if a line was removed and added back.**
- **Input.** Ann sends Acme 10 seats at $50 for 12 months. She presses Revise, removes the line, adds
  the same product again, types 10 as its quantity, and saves.
- **The right answer** is "That's the same as revision 1.", which she gets if she saves without
  touching the line. NOTES.md says that a revision "that changes nothing is refused".
- **What it did.** It saved revision 2, whose own page says "No changes". The quote went from Sent to
  "Ready to send". Revision 1 kept its copy, and "Mark won" was still there.
- **Why someone would do it.** It's the obvious way to try for today's price. With the list raised to
  $60 after the sending, the same steps saved revision 2 at $50, and the Sent quote became "Needs limits".

### For the owner to decide
I saw each of these happen. None breaks a rule as NOTES.md and README.md give it.
1. **Limits let out an old price that no manager saw, in any quantity.** Mo granted 0% and a $600
   minimum on 1 seat at $50, with no last day, and the list then rose to $100. Ann revised to 1,000
   seats for 60 months and sent it. That's $3,000,000 against $6,000,000 at list, and shows as 0% off.
   Should a price rise after the signature need a new one?
2. **A manager can discount their own quote with no signature or trace.** Mo cut the seat from $50 to
   $5, sent his own quote, put the price back and won it. The Won total shows 0% off, and no history
   has the cut. Should the price list keep a history?
3. **Correcting the customer's name can strand an offer that's still in time.** Ann sent revision 1 to
   "Bolt", corrected that to "Bolt Inc" in revision 2, and got a $10,000 minimum. Revision 1, at $6,000,
   then couldn't be won, the name couldn't be put back, and Restore gave a draft under the minimum.
   Nothing warned her. Should the correction warn, or keep earlier offers winnable?
4. **Going back to a backup gives references out again.** A quote that was begun after a copy of the
   data was Q4778-19. Started from that copy, the server gave Q4778-19 to another customer. The first
   may have it on paper. Should there be a way to skip numbers after a restore?
5. **Nobody can correct a person's name** once they've joined, and it's on each of their customers'
   copies. The ticket's case 2 assumes that Ann can. Is that wanted?

### What I tried
- **The built server:** a visitor, another salesperson and a disabled one on Ann's quote; inviting or
  withdrawing someone who has joined or who outranks you; 200 new quotes from 16 callers at once; one call
  repeated at once, and after a kill; a data file cut short, which stops the start and says why; a huge
  minimum and a last day in 9999; and 30,000 quotes, which list in about 0.1 s, with 3,000 products.
- **The page, in scenes:** two new quotes in two tabs; an editor that's overtaken by another revision,
  a new billing or a retirement; lost replies and a reload; double clicks, also in Chromium; a draft
  left for the next person to sign in; odd addresses; numbers typed in English and German; and an offer
  that expires while "Mark won" is open. The editor agreed with the server on 60 random offers of up to
  50 lines, each on its limits or 0.01% over.
- **Search:** whole references with other dashes and spaces, and names with accents, quotes or Japanese.
- **The proofs,** with two slips in a scratch copy. Counting a lower list price as behind, and cutting
  old references to five characters, both left every claim proved. So those two are only tested.
