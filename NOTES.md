# Notes

## Rules that must always hold
1. Every lot that a suspect lot went into, by however many steps, is put on hold, and no other lot is.
2. Stock is released only when no remaining suspect lot leads to it. The same goes for telling a customer that their units are released.
3. Whatever shipped before its hold landed becomes a notice to its buyer. Exit code 0 means that every buyer was told, through servers that the user chose for this recall. A malformed shipment keeps back no sound one's notice, and never passes for finished work.
4. When the suspect lots change, only the additions and releases are sent. Within one recall, no customer is notified twice about the same units, unless the news has changed.
5. A message is called confirmed only if its server acted on it for this recall.
6. A run that's cut short never passes for a finished one, and the next run finishes its work.
7. No row of the records is passed over in silence.
8. Every affected unit is counted exactly once as held, shipped, scrapped or unaccounted for. Every unit sent is counted exactly once as returned, destroyed, used, due or unanswered, and for each lot the last four add up to its shipped units.
9. `customers` exits with 0 only if every shipped unit of every affected lot is told, and is returned, destroyed or used.
10. A recorded reply survives crashes and other runs, and changes no hold, release or notice. Only a confirmed release notice alters it, by making that customer's returning count for that lot 0.
11. A rename keeps every told unit and every reply, under the new name. It changes no hold, and nothing of any other customer's.
12. No command changes another recall. Each finishes in the folder where it began, or exits with 1.

The owner accepts one exception to rules 3 and 11: another buyer who takes a former name is mistaken for the renamed customer.

## Other rules

### The records
- Names are compared exactly. One that's blank, has a space at either end or has a control character is refused.
- A quantity is a whole number, at least 1. Several rows for the same two lots add up.
- A line break is an LF or a CR. It's refused in any column and in the header, since it looks just like a row that two stray quotes have swallowed, and the refusal names the file and the line on which the cell starts. A blank line, or one whose cells are all empty, isn't a row.
- Any mistake refuses all the records, even in a lot that isn't affected: a lot that's listed twice or not at all, more units passed on than were made, or lots that go into each other in a circle.
- A lot that took in any affected unit is recalled whole.
- The records are read afresh by each command but `reply` and `rename`, so a new row can widen the recall.
- An update remembers every step in the records, even from a lot that isn't affected yet, and forgets one only when its loss is accepted. Each command that refuses a lost step, which `trace` doesn't, lists every loss that `--accept-corrections` would accept.

### A recall
- Every `open` begins a new recall, whose messages the servers never take for an earlier one's. It's refused if the folder already has one.
- A recall's reason has to be UTF-8, and not blank. It can't be changed once the recall is open.
- `--clear` is refused for a lot that was never suspect, and does nothing for one that's already cleared.
- Recalls don't know of each other. Each has its own holds and its own reason, so a customer hears once from each recall that covers their units.
- Runs in the same folder wait for each other, except `trace`.
- `reply` and `rename` need only recall.json, and no records or settings.
- A recall takes its URLs from its first update, or from its next if an older version began it. An update that's refused saves none, and one that exits with 3 saves both, even if neither server answered. Tokens aren't saved, and may change.
- URLs are compared as they're spelled, path and query included. If either differs, `update`, `report` and `customers` name the setting, exit with 1, and call and save nothing.
- recall.json is refused as damaged if its notices for a shipment overlap or leave a gap, or if it has a count that couldn't have been reached.
- A recall.json that has a nonce (the random bytes that `open` draws), a reply, a rename or its servers' URLs is refused by the versions of the program from before those, which would send its messages under other ids or lose what they don't know.

### Holds and notices
- If somebody lifts a hold at the warehouse, the next update places it again and notifies the buyers of what shipped meanwhile.
- There's one notice for each lot in each shipment, and it gives the whole quantity, returned units included. If the warehouse raises that quantity, only the extra units get another.
- A notice names the product that the records give when it's sent, or the one that was last saved if they no longer have its lot.
- A notice follows its lot: the customer gets one release notice when the lot is cleared, and a new recall notice if it's suspect again. That holds even if the shipment has been lowered, withdrawn or set aside, or has gone to another customer after the notice landed.
- When a sound entry gives a shipment to another customer, they're told. The earlier buyer's recall notice is canceled whenever an update finds it unconfirmed, even if it repeats one that had landed, and even if the shipment is withdrawn or set aside afterwards. It stays work, and keeps its row, until the server answers. It's made again, with its first quantity, only if the shipment comes back. The same goes for one that never landed, and was canceled when its lot was cleared.
- Holds are sent before releases, and recall notices before release notices. No release is sent until each of those has been answered or has used up its tries. One that fails keeps back no release, so a release can land before a hold that the update reported as unconfirmed.
- A release that was sent while it was true may still land after its lot is suspect again. The update cancels it, or else follows it with a new hold or recall notice.
- Calls go 16 at a time, and each is tried up to four times. If a whole batch gets no answer, or a 401, 429, 502, 503 or 504, one more call is made, about no real lot or message. Only if that fails in such a way too is the server out, and then the rest of that stage waits for the next run. If they were holds or recall notices, so do that server's releases.

### The warehouse's stock
- A shipment's id means nothing outside its lot.
- Returned units aren't counted as shipped. Stock on hand without this recall's hold is unaccounted for, and so are an entry that's set aside and all of a lot whose stock couldn't be read.
- An entry that's set aside gets no new notice until it's corrected. While its lot is affected, `update` and `report` name the lot, the entry's place in the list and its fault, and exit with 3.
- Neither unaccounted units nor an entry that's set aside keep back a release. Units that are merely missing, or a surplus, don't change the exit code.
- An entry is set aside even if it isn't valid JSON or UTF-8. If its id can be read, any other entry with that id is set aside too. But if the list's quotes or brackets don't pair up, or a comma is doubled, left over or missing between shipments, the entries can't be told apart, and the answer is refused whole.

### Replies and renames
- A reply covers all of a customer's shipments of one lot, and needs at least one count. A count that's left out stays as it was, and starts at 0. `--returning` is all that they have ever sent back or will send.
- A unit is told if its last confirmed notice is a recall notice, and it has no unconfirmed release notice. So a cleared lot's units are still told until an update draws up their release notice, which an outage or a crash can put off.
- Each release notice that's confirmed makes the returning count 0, even if it's for just one of the customer's shipments of the lot, or if it's only confirmed because it was too late to cancel. Destroyed and used count again if the lot is recalled again.
- `customers` has a row for each customer and affected lot that have a sound shipment or a notice, unless that was canceled for a change of buyer. Sent and Returned leave out entries that are set aside. Due is returning less Returned, and at least 0, and Unanswered is the rest of Sent.
- A customer whose shipment is withdrawn, set aside or listed under a name that they never had keeps their row in `customers`, with those units in Told but not in Sent. A reply that counts them is a conflict until the reply or the warehouse is corrected.
- `customers` sorts names by their bytes, so capitals come first. Its standard error and exit code are `report`'s, except that 0 may become 4.
- A rename applies in every lot, affected or cleared, and prints the told units of them all. Later notices, releases included, are addressed to the new name.
- A customer who goes back to an earlier name forgets the names that they've had since. The line that `update`, `report` and `customers` print for a former name doesn't change the exit code.
- For `rename`, and in choosing a shipment's buyer, any notice that was drawn up counts, even an unconfirmed, canceled or released one. So a customer can't be renamed to the name that they have, but a name that a rename has freed can be given to anyone. If both names are at fault, the refusal names the old one.
- A notice that's unconfirmed at a rename keeps its id, so it lands once, under whichever name reaches the server first.
