# Reviews

## 2027-01-08, at d91d677

I ran the built program against two local servers that keep README.md's promises and log what they act on. Each case starts with the demo's records and stock, and R-1 newly opened. Commands leave out the folder.

### Bugs, worst first

**1. After a mistaken rename is put right, a real buyer is never told, and every command exits with 0.**
- Input: run `update --suspect CATH-3`, which tells Acme of the 80 units in S1. The warehouse corrects S1's buyer to Cedar, a different customer, which looks just like a change of name. Run `rename --customer Acme --to Cedar`, and undo it at once by `rename --customer Cedar --to Acme`. Run `update`.
- Right: Cedar gets a recall notice for the 80 units, as it does without the two renames. The ticket says that a wrong name can be put right, and that a rename changes nothing of any other customer's. SPEC.md says that whatever shipped becomes a notice to its buyer (NOTES.md, rules 5 and 15).
- Seen: `update` sends nothing, and it and `report` exit with 0. `customers` has no row for Cedar, and shows the 80 as sent to Acme. Cedar's `reply` is refused. If Acme had replied `--used 80`, `customers` exits with 0 too. Clearing the lot and suspecting it again only writes to Acme.
- Another form: give Borealis's shipment of PACK-1 the id S1. Run `update --suspect CATH-3`, rename Acme to Borealis and back, and run `update --suspect TUBE-2`. The notice for Borealis's 60 units goes **to Acme**, Borealis gets none, and the exit code is 0.
- NOTES.md's second open question touches that last form. The first needs no shared id. It follows NOTES.md's line that a shipment "stays theirs" under an old name, but Cedar was never really Acme's name.

**2. A renamed customer is notified twice if the warehouse goes back to its old name.**
- Input: give Acme's shipment of CATH-1 the id S3. Run `update --suspect TUBE-2`. The warehouse changes Acme to Zenith. Run `rename --customer Acme --to Zenith` and `update --suspect TUBE-1`, which tells Zenith of the 120 units in S3. The warehouse lists both shipments as Acme's again. Run `update`.
- Right: nothing is sent. The lot, shipment and units are the same, and the recall knows both names as one customer's. SPEC.md rules out a second notice, and README.md said that there's none "whichever of their names the warehouse lists". NOTES.md's first open question is only about shipments that had no notice.
- Seen: S1 is recognized, but a second recall notice for S3's 120 units goes to Acme, with exit code 0. `customers` counts three customers, with 380 told of 260 sent. `rename --customer Zenith --to Acme` is refused.

**3. One customer whose calls hang delays everyone else's notices by minutes. A lot does the same to other holds.**
- Input: CATH-3 has 128 shipments to 16 customers in turn. The notice server never answers about the first customer, and answers the rest at once. Run `update --suspect CATH-3`.
- Right: the other 120 notices land in about a second, and the run ends in about 41 s, when one call's tries run out. The eight bad calls fit within the 16 at a time, and README.md says that such a customer "keeps back no other's work".
- Seen: the last good notice landed after 284 s, and the run took 324 s, which is 41 s for each bad shipment in turn. With 48 lots and every 16th hold hanging, 15 good lots stayed free to ship for 81 s. With 3,200 shipments and a prompt 500 for every 16th, the run took 107 s, against 1.5 s with a 422. Nothing was lost, and each run exited with 3.

**4. Two ignored columns with the same name refuse the records.** This one is small, and isn't silent.
- Input: repacking.csv has the header `from_lot,to_lot,quantity,note,note`, and two empty cells are added to each row. Run `trace TUBE-1`.
- Right: the usual list, since README.md says "Other columns are ignored". Two columns with no name are accepted.
- Seen: exit code 1, and `repacking.csv: two columns have the same name, on line 1`.

### For the owner to decide

I saw each of these. README.md or NOTES.md names all but the last two.
- **The program's own advice makes it too late to rename.** When the warehouse starts to say Zenith, `report` and `customers` end with "run `recall update` to finish it". That sends a second notice. The rename is then refused, Acme's reply stays in a `conflict` row, and both names get the release.
- **Old shipments that keep the old name.** If the recall widens after a rename to a shipment that's still listed as Acme's, and whose id had no notice, its notice goes to Acme, though the ticket says that later notices go to the new name. It's sent again when the warehouse catches up.
- **A freed name and a shared shipment id.** After Acme becomes Zenith, another Acme's S1 in another lot gets its notice sent to Zenith, with exit code 0.
- **Exit code 0 with units unaccounted for.** If the warehouse spells CATH-3 as `cath-3`, none of its stock is held and nobody is told. `update`, `report` and `customers` exit with 0, and only the Unaccounted column shows it. If repacking.csv is cut to its header before the first update, PACK-1 is missed with exit code 0 too.
- **A withdrawn shipment is `done`.** Acme was told of 80 units and never replied, and `customers` exits with 0.
- **A release notice goes out while a second recall still covers the same units.** The hold stays, but the customer may take the units for safe.
- **Second notices** follow a renumbered shipment, or a recall that's opened again after its recall.json is lost.
- **An older recall.json isn't noticed.** With one from before a release, `update` holds the lot again and exits with 0, but Acme's last notice is still the release. Two live recalls with one id lift each other's holds.
- **A late confirmation erases a newer promise.** Acme promised 20 units after a new shipment's recall notice. An earlier release notice was then confirmed, and the 20 became 0.
- **A repeated option counts only the last time.** `reply --customer Acme --lot CATH-1 --used 70 --lot CATH-3 --destroyed 10` puts both counts on CATH-3, which becomes `done`. Its printed line does show that.
- **A CSV file or recall.json that's a link out of the folder is refused,** with advice about package.stet that a user can't follow. So recalls can't share one export by links.

NOTES.md's last line but one lost its start, "- `customers` sorts", in an edit.

### Tried, with nothing wrong
- 300 random histories of 30 steps, with new and raised shipments, renames that reuse names, changes of suspects, refused calls, lost answers and kills. Each ended with the right holds, and no unit was told twice running.
- 40 replies, renames and updates at once, some through a link to the folder. A recall.json cut short at every 13th byte. Records emptied, and a shipment added, while a hold is being placed.
- 24 odd CSV files, 25 odd answers about stock, 21 odd names, odd counts, redirects, and a long Retry-After.
- A chain of 500,000 lots is traced in 0.5 s. `customers` takes 5 s on a 60 MiB answer. 100,000 notices take 27 s with my Python server, and later runs with 51 renames take 0.2 s.

## 2027-01-08, second review, at 3af259a

The code is the same as above, so those four bugs stand. I looked where that review didn't, with the same kind of servers and the same start for each case.

### Bugs, worst first

**1. An update overwrites another recall's recall.json if its path is switched while it runs.**
- Input: folder `a` has R-1. Folder `b` has R-2, with TUBE-2 suspect and a reply from Acme. `current` is a link to `a`. Start `update current --suspect TUBE-1`, and while it waits for the warehouse, run `ln -sfn b current`.
- Right: the update finishes in `a`, or fails. Either way R-2 is untouched, and its reply survives other runs (NOTES.md, rule 13).
- Seen: exit code 0 and no warning. Both folders now hold R-1, and R-2's suspects, notices and reply are gone. Its four holds stay at the warehouse, and `update b --clear TUBE-2` is refused with "never a suspect lot". Moving `b` into `a`'s place, with no link, overwrites R-2 too.
- Another form: during an update, replace the folder by a copy of itself, and run `reply --customer Acme --lot CATH-3 --used 30`. It doesn't wait, prints the reply and exits with 0. The update then erases the reply, and exits with 0.

**2. New notices name the wrong product after lots.csv is corrected.**
- Input: lots.csv has `CATH-3,Syringe,200` by mistake. Run `update --suspect CATH-3` while the notice server answers 503. Correct the row to `Catheter`, bring the server back, and run `update`.
- Right: Acme is told to look for catheters, or at least the user is warned. NOTES.md says that the records are read afresh, and no page says that a product is fixed once it's used.
- Seen: Acme's only notice says `"product": "Syringe"`. The same run prints Catheter in its table, leaves the product out of its "Confirmed" line, and exits with 0, so the user can't see the mistake.
- It needs no outage. If the wrong notice was delivered, then after the correction `update --clear CATH-3` and `update --suspect CATH-3` make two new notices, and both say Syringe. So even that doesn't get Acme a right one.

**3. A mistyped buyer that the warehouse has since corrected keeps the recall from ever finishing.**
- Input: CATH-3's shipment has the id S3 and the buyer `Acem`. The notice server answers 422 to a PUT for that unknown customer. Run `update --suspect HUB-1`, which exits with 3. The warehouse corrects the buyer to Acme. Run `update`, and have Acme and Borealis reply that all their units are used.
- Right: `update` and `customers` exit with 0, since every shipped unit is told and accounted for. README.md says that after a 3 you deal with what it names and run `update`, and that a DELETE cancels an unconfirmed message that's no longer true.
- Seen: Acme is told, but each `update` sends Acem's notice again and exits with 3. `customers` prints "Customers done: 3 of 3" and exits with 3. `rename --customer Acem --to Acme` is refused, since Acme has a notice for CATH-1. `--accept-corrections` doesn't help, and nor does clearing HUB-1 and suspecting it again. NOTES.md says that a withdrawn shipment's notice "stands", but not that one which can't be delivered blocks exit code 0 for good.

**4. Piping a long `customers` into `reply` hangs, and keeps back every later hold.**
- Input: CATH-3 has 15,000 shipments of one unit, each to its own customer. Run `update --suspect CATH-3`, and then `recall customers r | grep chase | while read c l _; do recall reply r --customer $c --lot $l --used 1; done`. Meanwhile run `update --suspect TUBE-1`.
- Right: the replies are recorded and TUBE-1 is held. Runs may wait for each other, but `customers` changes nothing, and had only its printing left.
- Seen: after two minutes no reply was recorded and TUBE-1 wasn't held. Both commands said "waiting for the lock", and I killed them. A reader that just pauses, as a pager does, blocks `update` too. On this machine it takes over 1 MiB of output: with a paused reader, 12,000 rows were fine and 15,000 weren't.

**5. `trace` leaves out a lot that the recall knows is affected.** This one is small, since `trace` sends nothing.
- Input: run `update --suspect TUBE-1`, cut repacking.csv to its header, and run `trace TUBE-1`.
- Right: a refusal, as from `report`. NOTES.md says that records which lose a saved step are refused whenever its lot is affected, and makes no exception for `trace`.
- Seen: a list without PACK-1, no warning, and exit code 0.

### For the owner to decide

I saw each of these.
- **A recall doesn't know which servers it spoke to.** Rehearse `update --suspect TUBE-1` against test servers, and then run `update` in that folder against the real ones. It places the four holds, sends no notice, and exits with 0. `customers` shows both buyers as told. No page warns of this.
- **A notice that's known to be wrong is still sent.** Acme's notice is held up by an outage, and the warehouse corrects the buyer to Cedar. The next update tells Cedar, and also tells Acme, for the first time, of 80 units that it never bought.
- **A warehouse that takes 11 s to answer about a lot is never read,** so that lot's buyers are never told. Each update gives up after 41 s, with exit code 3. The limit of 10 s is in no page, and has no setting.
- **A server that answers 500 to everything isn't taken to be out.** 3,200 notices took 129 s to fail, against 1 s with a 503.
- **A rate limit takes many runs.** With 10 notices a second, and a 429 with no Retry-After for the rest, 300 notices took eight updates.
- **Exit code 3 may name nothing to deal with.** If the warehouse confirms a hold and doesn't show it, `update` prints "Confirmed: hold", and says only to run `update`. Only the Held and Unaccounted columns show which lot it is.
- **A buyer whose name has a direction mark is never told** until the warehouse removes it. Arabic and Hebrew names can have one (U+200F). The entry is set aside with exit code 3, for a "control character" that can't be seen.
- **"Customers done" can count too many.** Acme is done with CATH-3, and has 120 units of CATH-1, whose stock has never been read. It counts as done, with no `unread` row. The exit code is 3.

### Tried, with nothing wrong
- SIGINT, SIGTERM and SIGHUP during the holds, the reading of stock and the notices. A save that fails at a limit on file size, and a full standard output. recall.json keeps its mode.
- Answers that are chunked, HTTP/1.0, ended by a close, sent twice, cut short, after a 103, or with extra fields. URLs with a path or a query. Each token goes only to its own server. A server that takes one call a second.
- 22 lot names that are awkward in a URL, such as `A&B`, `%41` and one of 9,000 bytes. Twelve wrong command lines. CSV files with no header, an extra cell or bare CRs, and quantities such as `1.000`.
- With a million notices drawn up, recall.json has 172 MB, and each command takes under 4 s and 700 MB. A million entries are set aside in 3 s. Holding 20,000 of 500,000 lots takes 7 s.
