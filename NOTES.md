# Notes

## Open questions
- An earlier buyer's notice had landed when its shipment went to another customer. Should they hear again if the lot is cleared and then suspect again? The program takes "stands" to mean what it does for a withdrawn shipment, so they get the release notice and a new recall notice. If that one goes unconfirmed, the next update cancels it, and their row goes too.

## Rules that must always hold
1. Every lot that a suspect lot went into, by however many steps, is put on hold, and no other lot is.
2. Every affected unit is counted exactly once as held, shipped, scrapped or unaccounted for.
3. Within one recall, no customer is notified twice about the same units, unless the news has changed.
4. Stock is released only when no remaining suspect lot leads to it. The same goes for telling a customer that their units are released.
5. Anything that shipped before its hold landed becomes a notice to its buyer.
6. When the suspect lots change, only the additions and releases are sent.
7. A run that's cut short never passes for a finished one, and the next run finishes its work.
8. No row of the records is passed over in silence.
9. Every sound shipment of an affected lot gets its notice, once, and a malformed one there never passes for finished work.
10. A message is called confirmed only if its server acted on it for this recall.
11. Every unit sent is counted exactly once as returned, destroyed, used, due or unanswered. For each lot, the last four add up to the reconciliation's Shipped.
12. `customers` exits with 0 only if every shipped unit of every affected lot is told, and is returned, destroyed or used.
13. A recorded reply survives crashes and other runs, and changes no hold, release or notice. Only a confirmed release notice alters it, by making that customer's returning count for that lot 0.
14. A rename changes no count: every told unit and every reply is kept, under the new name.
15. A rename changes no hold, and nothing of any other customer's.
16. Exit code 0 means that every buyer was told, through servers that the user chose for this recall.
17. No command changes another recall. Each finishes in the folder where it began, or exits with 1.

The owner accepts one exception to rules 5 and 15, which limits rules 9 and 16 too: another buyer who takes a former name is mistaken for the renamed customer.

## Other rules
- A customer whose units are cleared gets one release notice. If those units become suspect again, the customer gets a new recall notice.
- A lot that took in any affected unit is recalled whole.
- Recalls don't know of each other. Each has its own holds and its own reason, so a customer hears once from each recall that covers their units.
- Unaccounted units don't stop a release. They're the only sign of a row that was never exported, and a lot that only that row leads to is never held, or is released.
- Names are compared exactly. One that's blank, has a space at either end or has a control character is refused.
- A recall's reason has to be UTF-8, and not blank. It can't be changed once the recall is open.
- A quantity in the records is a whole number, at least 1. Several rows for the same two lots add up.
- A line break in a cell is an LF or a CR. A blank line, or one whose cells are all empty, isn't a row.
- Any mistake in the records refuses them all, even in a lot that isn't affected: a lot that's listed twice or not at all, more units passed on than were made, or lots that go into each other in a circle.
- The records are read afresh by each command but `reply` and `rename`, so a new row can widen the recall. If they lose a step that any earlier update saved, they're refused whenever the lot that it started from is affected, until such an update has `--accept-corrections`. The refusal lists every loss that the option would accept.
- `--clear` is refused for a lot that was never suspect, and does nothing for one that's already cleared.
- A release that was sent while it was true may still land after its lot is suspect again. The update cancels it, or else follows it with a new hold or recall notice.
- If somebody lifts a hold at the warehouse, the next update places it again and notifies the buyers of what shipped meanwhile.
- Stock on hand without this recall's hold is unaccounted for, and so is all of a lot whose stock couldn't be read. Units that are merely missing, or a surplus, don't change the exit code.
- A shipment that's set aside keeps back no release. Notices that were already drawn up for it stand, and are released and recalled again along with their lot.
- An entry is set aside even if it isn't valid JSON or UTF-8. If its id can be read, any other entry with that id is set aside too. But if the list's quotes or brackets don't pair up, or a comma is doubled, left over or missing between shipments, the entries can't be told apart, and the answer is refused whole.
- Returned units aren't counted as shipped, but a notice gives the whole quantity that was shipped.
- There's one notice for each lot in each shipment. If the warehouse raises a shipment's quantity, only the extra units get another. If it lowers it or withdraws the shipment, the first notice stands, and is released and recalled again along with its lot.
- Once an update has set out to cancel an earlier buyer's notice, it stays work, and keeps its row, until the server answers. It's canceled even if the shipment is withdrawn or set aside meanwhile. If the shipment comes back, the notice is made again with its first quantity.
- A recall notice that never landed, and was canceled when its lot was cleared, isn't made again once its shipment is another customer's.
- Holds are sent before releases, and recall notices before release notices. No release is sent until each of those has been answered or has used up its tries. One that fails keeps back no release, so a release can land before a hold that the update reported as unconfirmed.
- Calls go 16 at a time, and each is tried up to four times. If a whole batch gets no answer, or a 401, 429, 502, 503 or 504, one more call is made, about no real lot or message. Only if that fails in such a way too is the server out, and then the rest of that step waits for the next run. If they were holds or recall notices, so do that server's releases.
- recall.json is refused as damaged if its notices for a shipment overlap or leave a gap, or if it has a count that couldn't have been reached.
- A recall.json that has a nonce, a reply, a rename or its servers' URLs is refused by the versions of the program from before those, which would send its messages under other ids or lose what they don't know.
- URLs are compared as they're spelled, path and query included. An update that's refused saves none, and one that exits with 3 saves both, even if neither server answered.
- `reply` goes by recall.json alone. So a cleared lot's units are still told until an update draws up their release notice, which an outage or a crash can put off.
- Each release notice that's confirmed makes the returning count 0, even if it's for just one of the customer's shipments of the lot, or if it's only confirmed because it was too late to cancel.
- A customer whose shipment is withdrawn, set aside or listed under a name that they never had keeps their row in `customers`, with those units in Told but not in Sent. A reply that counts them is a conflict until the reply or the warehouse is corrected.
- For `rename`, any notice that was drawn up counts, even an unconfirmed, canceled or released one. So a customer can't be renamed to the name that they have. If both names are at fault, it names the old one.
- A name that a rename has freed can be given back, or to another customer.
- A notice that's unconfirmed at a rename keeps its id, so it lands once, under whichever name reaches the server first.
- In choosing a shipment's buyer, too, any notice that was drawn up counts.
- `customers` sorts names by their bytes, so capitals come first.
- Runs in the same folder wait for each other, except `trace`.
