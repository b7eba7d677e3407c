# Device Lot Recall

`recall` traces suspect lots through a device maker's assembly and repacking records. It puts every affected lot on hold at the warehouse, notifies the buyers of whatever had already shipped, and prints a reconciliation of the quantities. When the suspect lots change, it sends only the additions and releases. It then follows up each customer until their units are accounted for.

## Try it

    stet build                                         # writes the program to tmp/main
    cp demo/stock.json tmp/
    python3 demo/with_servers.py tmp/stock.json sh     # a shell with toy servers running

In that shell:

    cp -r demo/records tmp/tubing
    tmp/main trace tmp/tubing TUBE-1                   # only lists the affected lots
    tmp/main open tmp/tubing --id R-1 --reason 'The tubing may crack'
    tmp/main update tmp/tubing --suspect TUBE-1
    tmp/main update tmp/tubing --suspect TUBE-2 --clear TUBE-1
    tmp/main report tmp/tubing                         # changes nothing

The last command prints:

    Recall R-1. Suspect lots: TUBE-2
    Product          Lot     Made  Passed on  Surplus  Affected  Held  Shipped  Scrapped  Unaccounted
    Catheter         CATH-2   300         50        0       250   250        0         0            0
    Catheter         CATH-3   200          0        0       200   120       80         0            0
    Catheter         (all)    500         50        0       450   370       80         0            0
    Export catheter  PACK-1   150          0        0       150    90       60         0            0
    Tubing           TUBE-2   600        400        0       200   200        0         0            0
    Total                    1250        450        0       800   660      140         0            0

Units that were *passed on* are counted in the lots that they went into. A *surplus* is units that the warehouse has seen beyond what the records allow. So Affected is Made − Passed on + Surplus, and the last four columns add up to it.

For real servers, set `WAREHOUSE_URL`, `WAREHOUSE_TOKEN`, `NOTICES_URL` and `NOTICES_TOKEN`. A URL has to be https unless it's on the same machine.

**A rehearsal needs its own recall,** opened in another folder, since a recall never repeats a notice that a test server has confirmed. So a recall remembers both URLs from its first update, or from its next if an older version began it. If either differs later, `update`, `report` and `customers` name the setting and exit with 1, and call and save nothing. If the servers have only moved, with all that they know, `update --accept-servers` adopts the new URLs. Tokens may change at any time. They aren't saved, but the URLs are, so keep secrets out of those.

The exit code is 0 if nothing is left to send, 1 for an error, 2 for a wrong command line, and 3 if work is left. `customers` may also exit with 4, as below. After a 3, deal with what it names and run `update`, which needs no options. After an error or a crash, run the same command again.

## Following up

To go on in the same shell:

    tmp/main customers tmp/tubing                      # both customers have to be chased
    tmp/main reply tmp/tubing --customer Acme --lot CATH-3 --returning 50 --used 30
    tmp/main reply tmp/tubing --customer Borealis --lot PACK-1 --destroyed 60
    tmp/main customers tmp/tubing

The last command exits with 4, and prints:

    Recall R-1. Suspect lots: TUBE-2
    Customer  Lot     Told  Sent  Returned  Destroyed  Used  Due  Unanswered  Status
    Acme      CATH-3    80    80         0          0    30   50           0  waiting
    Borealis  PACK-1    60    60         0         60     0    0           0  done
    Total              140   140         0         60    30   50           0
    Customers done: 1 of 2

Then Acme's 50 units reach the toy warehouse, which ends the follow-up:

    sed '/CATH-3/{s/120/170/;s/80/80, "returned": 50/;}' demo/stock.json > tmp/stock.json
    tmp/main customers tmp/tubing                      # Customers done: 2 of 2, and exit code 0

`reply` records a customer's answer about one lot, over all their shipments. It needs only recall.json, and no server or settings.
- Each count is a total so far, and `--returning` is all that they have ever sent back or will send. Give at least one. A count that's left out stays as it was, and starts at 0.
- A unit is *told* if its last confirmed notice is a recall notice, and it has no unconfirmed release notice. A reply is refused if the customer has no told units of that lot, or if the three counts would add up to more than those.
- When a release notice is confirmed, that customer's returning count for that lot becomes 0. Destroyed and used stand, and count again if the lot is recalled again.

`customers` reads what `report` reads, and changes nothing. It has a row for each customer and affected lot that have a sound shipment or a notice, unless that was canceled because its shipment is another customer's. Sent and Returned are the warehouse's figures, less any entries that are set aside. Due is returning less Returned, and at least 0. Unanswered is the rest of Sent. The status is the first of these that applies:

| Status | Meaning |
|-|-|
| `unread` | The lot's stock couldn't be read, so every figure but Told is 0 |
| `untold` | Some unit that they were sent isn't told |
| `conflict` | The reply would make Unanswered negative. It stays saved, but isn't counted |
| `chase` | Some units are unanswered |
| `waiting` | Some units are due |
| `unsure` | The lot has an entry set aside, which may be theirs |
| `done` | All their units are returned, destroyed or used |

Its standard error and exit code are `report`'s, except that 0 becomes 4 if any row isn't done.

## When a customer changes its name

As soon as the warehouse calls a customer by a new name, and **before the next `update`**, tell the recall that they're one customer:

    sed -i.old s/Acme/Zenith/ tmp/stock.json           # the toy warehouse starts to say Zenith
    tmp/main rename tmp/tubing --customer Acme --to Zenith

That prints `Acme is now Zenith, with 80 told`, which counts their told units over all lots. Like `reply`, it needs only recall.json, and sends nothing.
- Acme's notices and replies become Zenith's, in every lot, affected or cleared. `reply` and `customers` then go by Zenith, and later notices, releases included, are addressed to Zenith.
- It's refused if the recall has no notice for the old name, or already has one for the new name, since it never merges two customers. An update that runs first takes Zenith for a new customer and draws up a second notice, and then it's too late to rename. `customers` shows the change beforehand, as an `untold` row under the new name.
- Spell the new name as the warehouse does. **To put a wrong name right, rename the customer back first,** and then to the right name. Going back to an earlier name forgets the names that they've had since. Otherwise the wrong one stays a former name of theirs.
- Each recall has to be told, in its own folder.

The warehouse may go on using a former name. So a shipment's buyer is a customer who has or had the listed name: first one with a notice for that shipment, and then whoever had the name last. If there's none, it's a new customer. A shipment's id means nothing outside its lot.

**Another buyer who takes a former name is mistaken for the renamed customer,** who gets their notices. So check the line that `update`, `report` and `customers` print on standard error for each former name that they meet. It doesn't change the exit code.

    recall: the warehouse's Acme is taken for Zenith, who had that name

## The folder

Each recall has a folder, in which you supply three CSV files, each with a header row.

| File | Columns | A row says |
|-|-|-|
| lots.csv | `lot,product,quantity` | how many units of a lot were made or received, rejects included |
| assembly.csv | `from_lot,to_lot,quantity` | that this many units of one lot were built into another |
| repacking.csv | `from_lot,to_lot,quantity` | that this many units moved to another lot. They have to add up to that lot's quantity |

Other columns are ignored, and cells may be quoted. But no cell may have a line break, in any column or in the header, since a note of two lines looks just like a row that two stray quotes have swallowed. Every command that reads the records refuses them, and names the file and the line on which the cell starts.

A notice names the product that the records give when it's sent, or the one that was last saved if they no longer have its lot. **Correcting a product sends nothing by itself,** so you have to tell any customer whose notice named the wrong one.

The program keeps recall.json there, with the servers' URLs, what everyone has been told, the customers' replies and former names, and the steps that the records have had. Don't delete it, edit it or put back an older copy. The program can't notice an older copy, and the servers may then drop new messages as repeats.

If the folder is moved or replaced while a command runs, or a link to it is switched, the command finishes in the folder where it began, or exits with 1. It leaves the other folder untouched.

Every `open` begins a new recall, whose messages the servers never take for an earlier one's, even if it has the same id. So if recall.json is lost, open the recall again and name its suspect lots. There are limits:
- The new recall knows nothing of the lost one's holds, notices, replies and renames. Customers may hear again what it told them, and a lot that only the lost recall affected stays held, with no release notice.
- Two live recalls mustn't share an id, since the warehouse would take either one's release for the other's.

## The servers

Calls have a bearer token, and bodies are JSON.

| Server | Call | Body |
|-|-|-|
| warehouse | `PUT /orders/ID` | `recall`, `lot`, and `action`, which is `hold` or `release` |
| notices | `PUT /notices/ID` | `recall`, `reason`, `customer`, `product`, `lot`, `shipment`, `quantity`, and `kind`, which is `recall` or `release` |
| each | `DELETE` of the same path | none. It cancels an unconfirmed message that's no longer true |
| warehouse | `GET /stock?lot=LOT` | none |

The first call about an ID decides it for good: a PUT is acted on, and a DELETE means that no PUT ever will be. Every call about that ID is answered with a 2xx and `{"state": "delivered"}` or `{"state": "canceled"}`.

To learn whether a server is out, or just can't deal with some lots or customers, the program may DELETE the ID that's 64 zeros, or ask for the stock of `no-such-lot`.

A hold is in force by the time that it's confirmed, and a lot doesn't ship while any recall holds it. A release lifts only its own recall's hold. The answer about stock is up to date, has zeros and empty lists for a lot that the warehouse never had, and looks like this:

    {"on_hand": 165, "scrapped": 5, "held_by": ["R-1"],
     "shipments": [{"id": "S1", "customer": "Acme", "quantity": 120, "returned": 0}]}

A shipment is known by its lot, its id and its customer's name. So if the warehouse renumbers a shipment, or renames a customer and you haven't run `rename`, the buyer gets a second notice about the same units. A release notice speaks only for its own recall, and another recall may still cover those units.

When a sound entry gives a shipment to another customer, `update` tells them, and cancels the earlier buyer's unconfirmed recall notices for it. A canceled one is no longer work, earns no row in `customers`, and is made again only if the shipment comes back to them. One that had landed stands, as do those for withdrawn or set-aside shipments.

An entry in `shipments` is *set aside* if anything is wrong with it, or if another entry has its id. The rest of the answer is used as usual. Such an entry gets no new notice, and its units show as unaccounted for. `update` and `report` name its lot, its place in the list and its fault, and exit with 3 for as long as an affected lot has one. Once the warehouse corrects it, the next update notifies its buyer of the units that no notice covers yet. An answer that's wrong outside its entries, or over 64 MiB, is refused whole.

## What's proved, and what isn't

These limits apply to all the rules below:
- *Confirmed* means marked so in recall.json. Matching each server's answer to the message or the lot that it's about is only tested.
- The rules go by a shipment's lot, id and buyer. If the warehouse changes one of those, the same units can count as a new shipment, and get a second notice.
- After a rename, a shipment's buyer may not be the one that the warehouse names. That choice is only partly proved, as below, and it's wrong for another buyer who takes a former name.

Proved about the records:
- The program uses just the lots, steps and quantities that are in the CSV rows. A *step* is one lot going into another. The units repacked into a lot add up to its quantity. Turning the files' text into rows is only tested.
- The trace finds every lot that the records lead to from a suspect lot, and no other. An update uses the saved suspect lots, changed only as its command line says, and `report` uses them as they are.
- An update remembers every step in the records, and forgets one only when its loss is accepted. If the records lose a step from an affected lot, it sends and saves nothing without `--accept-corrections`. It can't notice the loss of a row that no update has saved.

Proved about the servers:
- If a recall has saved other URLs than this run's, `report` and `customers` don't start their calls, and nor does `update` without `--accept-servers`. No message is sent or canceled until this run's URLs are saved. That those are the URLs which are called is only tested.

Proved about holds and notices:
- A hold or a recall notice is sent only for an affected lot. A release is sent, to the warehouse or to a customer, only for a lot that none of this recall's suspect lots leads to.
- An update never sends a hold after a release, or a recall notice after a release notice. The order in which they land is only tested.
- The notices that are drawn up for a shipment cover each of its units exactly once, however its quantity is corrected. Each is for a shipment that the warehouse listed, and that wasn't set aside.
- The step that compares notices with the warehouse's buyers marks for canceling just the unconfirmed recall notices whose shipment a sound entry gives to another customer, and unmarks those whose shipment has come back. A marked notice is never sent. That it's then canceled, and stays marked, is only tested.
- A bad entry in the warehouse's answer is set aside, along with any that share an id, and all the others are used. Cutting the answer into entries, reading them and their ids, and noticing a bad one are only tested.
- By recall.json's history, no lot and no shipped unit gets the same news twice running, and none is forgotten. A new message is made only when the news has changed, and is saved before it's sent.
- Different messages of a recall get different ids, unless SHA-256 has a collision. So do those of recalls that differ in their id or their *nonce*, which is 16 random bytes that each `open` draws. A recall's nonce never changes, and one that an older version opened has none.

Proved about the reconciliation:
- It counts each affected lot once. Held, Shipped, Scrapped and Unaccounted add up to Affected, and none of the four is negative.
- Held, Shipped and Scrapped come from the warehouse's answer. Shipped leaves out returned units and entries that were set aside. Units on hand without this recall's hold are unaccounted for.
- `report` and `customers` send no order or notice, and save nothing.

Proved about replies and renames:
- A reply is accepted if, and only if, the customer has told units of that lot and the counts fit them. It changes nothing in recall.json but the counts that it gives.
- An update changes a reply in just one way: confirming a release notice for its customer and lot makes its returning count 0.
- `customers` has just the rows and figures that "Following up" describes. Every unit sent is counted exactly once as returned, destroyed, used, due or unanswered, and none of the five is negative. For each lot, the last four add up to the reconciliation's Shipped.
- A rename is accepted if, and only if, the recall has a notice for the old name and none for the new one. It moves that customer's saved notices, told units and replies to the new name. It changes no hold, no message's id, and no other customer's saved notices or replies.
- After a rename, the warehouse's answers are used as they are, except for the buyer of a shipment that's listed under a former name. That's a customer who has or had the name, and one with a notice for the shipment if any of them has one. Finding their names and notices, and who had the name last, is only tested.
- `reply` and `rename` save before they print, and call no server.

Proved about exit code 0. It doesn't rule out unaccounted units, but `update`, `report` and `customers` give it only if:
- Each affected lot's hold is confirmed, and the warehouse's answer shows that hold and has no entry set aside.
- Each shipped unit in those answers has a confirmed recall notice.
- This recall has no hold or recall notice, in force or unconfirmed, for any other lot.
- For `update`, all of that has been saved.
- For `customers`, each buyer of an affected lot has reported as destroyed or used just as many units as the warehouse hasn't had back from them.

Only tested:
- Forming the HTTP calls, reading their answers, printing, and that recall.json reads back as it was saved.
- That valid records are accepted, that records with a circle, a repeated lot or a line break in a cell are refused, and that an update does reach exit code 0 when the servers are well.
- That no customer hears the same news twice from one recall, and the next run finishes the work, through kills, power cuts, lost or late calls and runs at the same time. This relies on the servers' promises above.
- That the servers act on all that a recall confirms, whatever lost recalls did under its id, and that a recall from an older version keeps its message ids.
- That an entry that's set aside keeps back no other notice, hold or release, and that an answer that's wrong elsewhere is refused.
- That a lot or a customer whose calls always fail keeps back no other's work, and that a server that's out is given up on. The others' work can still be minutes late (see REVIEWS.md).
- That the servers end up agreeing with a plain model, in drawn investigations of two recalls and up to 20 lots. Between updates, units ship or come back, shipments are corrected, holds are lifted, rows are added or lost, and the servers fail.
- Each row's status, the order of the rows, the Total row, the count of customers who are done, and when `customers` exits with 4. `reply`, `rename` and `customers` are compared with a plain model in drawn follow-ups.
- That a reply or a rename lasts through kills, power cuts and runs at the same time, and that `reply`, `rename` and `customers` work on a recall from an older version.
- That a renamed customer's later notices are addressed to the new name, that a shipment gets one notice whichever of their names the warehouse lists, and that each former name that's met is reported.
- That each notice names the product that the records give.
- That each command keeps to the folder where it began, whenever its path is switched.

Checked whenever they're read: the records agree with each other, recall.json covers no shipped unit twice, and the warehouse shows a hold on each affected lot.
