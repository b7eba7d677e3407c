# Device Lot Recall

`recall` helps a medical device maker to recall a faulty lot, or production batch. You name the suspect lots, and it follows the assembly and repacking records to every lot that they went into. It puts those *affected* lots on hold at the warehouse, notifies the buyers of whatever had already shipped, and accounts for every unit. When the suspect lots change, it sends only the additions and releases.

## Running a recall

These commands build the program, and start a shell beside two toy servers. Run the rest of the example in that shell.

    stet build
    cp demo/stock.json tmp/
    python3 demo/with_servers.py tmp/stock.json sh

### Hold the stock and tell the buyers

A recall lives in a folder with the records. `trace` only lists what a lot went into. `open` starts the recall, and `update` changes its suspect lots and sends whatever is due. `report` shows where things stand, and changes nothing.

    cp -r demo/records tmp/tubing
    tmp/main trace tmp/tubing TUBE-1
    tmp/main open tmp/tubing --id R-1 --reason 'The tubing may crack'
    tmp/main update tmp/tubing --suspect TUBE-1
    tmp/main update tmp/tubing --suspect TUBE-2 --clear TUBE-1
    tmp/main report tmp/tubing

The last command prints the reconciliation:

    Recall R-1. Suspect lots: TUBE-2
    Product          Lot     Made  Passed on  Surplus  Affected  Held  Shipped  Scrapped  Unaccounted
    Catheter         CATH-2   300         50        0       250   250        0         0            0
    Catheter         CATH-3   200          0        0       200   120       80         0            0
    Catheter         (all)    500         50        0       450   370       80         0            0
    Export catheter  PACK-1   150          0        0       150    90       60         0            0
    Tubing           TUBE-2   600        400        0       200   200        0         0            0
    Total                    1250        450        0       800   660      140         0            0

Units that were *passed on* are counted in the lots that they went into. A *surplus* is units that the warehouse has seen beyond what the records allow. So Affected is Made − Passed on + Surplus, and the last four columns add up to it.

### Follow up the customers

`reply` records what a customer says of one lot, as totals so far. `customers` shows whom you still have to chase.

    tmp/main reply tmp/tubing --customer Acme --lot CATH-3 --returning 50 --used 30
    tmp/main reply tmp/tubing --customer Borealis --lot PACK-1 --destroyed 60
    tmp/main customers tmp/tubing

The last command prints:

    Recall R-1. Suspect lots: TUBE-2
    Customer  Lot     Told  Sent  Returned  Destroyed  Used  Due  Unanswered  Status
    Acme      CATH-3    80    80         0          0    30   50           0  waiting
    Borealis  PACK-1    60    60         0         60     0    0           0  done
    Total              140   140         0         60    30   50           0
    Customers done: 1 of 2

Units are *told* once their recall notice is confirmed. Sent and Returned come from the warehouse, and *due* units are promised but not yet back. A row's status is the first of these that applies:

| Status | Meaning |
|-|-|
| `unread` | The lot's stock couldn't be read, so every figure but Told is 0. |
| `untold` | Some unit that they were sent isn't told. |
| `conflict` | The reply would make Unanswered negative. It stays saved, but isn't counted. |
| `chase` | Some units are unanswered. |
| `waiting` | Some units are due. |
| `unsure` | One of the lot's shipments is set aside as malformed, and may be theirs. |
| `done` | All their units are returned, destroyed or used. |

### Rename a customer

If the warehouse starts to call a customer by a new name, tell each recall **before its next `update`**. Their notices and replies then go by the new name.

    sed s/Acme/Zenith/ demo/stock.json > tmp/stock.json
    tmp/main rename tmp/tubing --customer Acme --to Zenith

The last command prints:

    Acme is now Zenith, with 80 told

To put a wrong name right, rename the customer back first, and then to the right name.

The warehouse may go on using a former name. So a shipment's buyer is a customer who has or had the listed name: first one with a notice for that shipment, and then whoever had the name last. If there's none, it's a new customer.

### Real servers and exit codes

Set `WAREHOUSE_URL`, `WAREHOUSE_TOKEN`, `NOTICES_URL` and `NOTICES_TOKEN`. A URL has to be https unless it's on the same machine. A recall saves both URLs in plain text and refuses any others, so **a rehearsal needs its own recall,** in another folder. If the servers have only moved, `update --accept-servers` adopts the new URLs.

| Exit code | Meaning |
|-|-|
| 0 | Nothing is left to send. |
| 1 | There was an error. After an error or a crash, run the same command again. |
| 2 | The command line is wrong. |
| 3 | Work is left. Deal with what it names, and run `update`, which needs no options. |
| 4 | Nothing is left to send, but `customers` has a row that isn't done. |

## The files

You supply three CSV files in the recall's folder, each with a header row.

| File | Columns | A row says |
|-|-|-|
| lots.csv | `lot,product,quantity` | how many units of a lot were made or received, rejects included |
| assembly.csv | `from_lot,to_lot,quantity` | that this many units of one lot were built into another |
| repacking.csv | `from_lot,to_lot,quantity` | that this many units moved to another lot. They have to add up to that lot's quantity |

Other columns are ignored, but a file is refused if two columns have the same name. Cells may be quoted, but none may have a line break.

A *step* is one lot going into another. If the records lose a step from an affected lot, `update`, `report` and `customers` refuse them, until you restore it or run `update --accept-corrections`.

The program keeps all that it knows in recall.json, in the same folder. Don't delete it, edit it or put back an older copy.

## The servers

Calls have a bearer token, and bodies are JSON.

| Server | Call | Body |
|-|-|-|
| warehouse | `PUT /orders/ID` | `recall`, `lot`, and `action`, which is `hold` or `release` |
| notices | `PUT /notices/ID` | `recall`, `reason`, `customer`, `product`, `lot`, `shipment`, `quantity`, and `kind`, which is `recall` or `release` |
| each | `DELETE` of the same path | none. It cancels an unconfirmed message that's no longer true |
| warehouse | `GET /stock?lot=LOT` | none |

The first call about an ID decides it for good: a PUT is acted on, and a DELETE means that no PUT ever will be. Every call about that ID is answered with a 2xx and `{"state": "delivered"}` or `{"state": "canceled"}`. To learn whether a server is out, the program may DELETE the ID that's 64 zeros, or ask for the stock of `no-such-lot`.

A hold is in force by the time that it's confirmed, and a lot doesn't ship while any recall holds it. A release lifts only its own recall's hold. The answer about stock is up to date, has zeros and empty lists for a lot that the warehouse never had, and looks like this:

    {"on_hand": 165, "scrapped": 5, "held_by": ["R-1"],
     "shipments": [{"id": "S1", "customer": "Acme", "quantity": 120, "returned": 0}]}

An entry in `shipments` is *set aside* if anything is wrong with it, or if another entry has its id. It counts as work left until the warehouse corrects it. An answer that's wrong outside its entries is refused whole.

## What is proved

The compiler proves these rules for every input. *Confirmed* here means marked so in recall.json, and a shipment is known by its lot, its id and its buyer.

- **The records** have just the lots, steps and quantities that are in the rows, and repacking neither makes nor destroys a unit.
- **The trace** finds every lot that the records lead to from a suspect lot, and no other. The suspect lots change only as the command line says. Records that have lost a saved step from an affected lot lead to no message and no save, unless you accept the loss.
- **A hold or a recall notice** is sent only for an affected lot, and a release only for a lot that isn't. An update never sends a hold after a release, or a recall notice after a release notice.
- **The notices that are drawn up** for a sound shipment cover each of its units exactly once, however its quantity is corrected, and no notice is made up. By recall.json's history, no lot or unit gets the same news twice running.
- **An entry** that's found to be malformed is set aside, along with any that share an id, and all the others are used.
- **When a shipment's buyer changes,** the comparison with the warehouse's answer marks just the earlier buyer's unconfirmed recall notices for canceling. A marked notice is never sent.
- **Each message** is saved before it's sent. Different messages have different ids, unless SHA-256 has a collision. So do those of two recalls, if they differ in their id or in the 16 random bytes that `open` draws.
- **A recall** that has saved other URLs starts no calls without `--accept-servers`.
- **The reconciliation** counts each affected unit exactly once, and Held, Shipped and Scrapped come from the warehouse's answer. `customers` counts each unit sent exactly once, and agrees with Shipped. None of those counts is negative.
- **A reply** is accepted exactly when the customer has told units of that lot and the counts fit them. It changes only the counts that it gives. An update alters a reply only by making its returning count 0 when a release notice is confirmed.
- **A rename** is accepted exactly when the recall has a notice for the old name and none for the new one. It moves that customer's notices and replies, and changes no hold, no message's id and no other customer's saved notices or replies. A shipment only goes to a customer who has or had its listed name.
- **`report` and `customers`** send no message and save nothing. `reply` and `rename` call no server, and save before they print.
- **Exit code 0** from `update`, `report` or `customers` means that each affected lot's hold is confirmed and shows at the warehouse, no entry is set aside, each shipped unit has a confirmed recall notice, and all else is released. From `update`, it also means that this is saved. From `customers`, it also means that each buyer has reported as destroyed or used all that the warehouse hasn't had back.

Whenever they're read, the program checks that the records agree with each other, and that recall.json covers no unit twice.

## What is only tested

The tests in src/scenes and src/models run the program against fake servers, and compare it with plain models. Only they cover these jobs:

- The program reads the CSV files and the servers' answers correctly, refuses bad ones, and notices a malformed entry.
- It calls the saved URLs, matches each answer to its message or lot, and cancels a marked notice, which stays marked until its shipment comes back. Holds and recall notices land before releases, and each notice names the right product.
- An update reaches exit code 0 when the servers are well, and gives up on a server that's out. Calls that always fail for one lot or customer don't stop the others' work.
- Nothing is lost or told twice through kills, power cuts, lost or late calls and runs at the same time. This relies on the servers' promises above.
- It finds a customer's former names, chooses among those who had a name, and addresses later notices to the new one.
- The printed tables, each row's status and exit code 4 are right.
- recall.json reads back as it was saved, one from an older version still works, and each command keeps to the folder where it began.

`stet prove --thorough` checks the proofs, and `stet test --thorough --scripts` runs the tests. NOTES.md has the program's finer rules.

## Limits

**Some mistakes go unnoticed.**
- Exit code 0 doesn't rule out unaccounted units, so read that column. It's the only sign of a row that was never exported, or of a lot that the warehouse spells differently.
- `trace` doesn't notice a lost step, and just lists fewer lots.
- Another buyer who takes a former name is mistaken for the renamed customer. Check the line that's printed on standard error for each former name.
- Correcting a product sends nothing, so you have to tell any customer whose notice named the wrong one.
- An older recall.json isn't noticed, and the servers may then drop new messages as repeats. One that's copied in during an update is overwritten.
- An option that takes one value counts only the last time that it's given.

**A customer can hear twice, or be misled.**
- A renumbered shipment gets a second notice. So does a renamed customer if you update first, even on the program's own advice, and then it's too late to rename.
- If recall.json is lost, you can open the recall again, but it knows nothing of the lost one. Customers may hear again, and a lot that only the lost recall affected stays held.
- A release notice goes out even if another recall covers the same units. Two live recalls with one id lift each other's holds.

**The follow-up can look better or worse than it is.**
- A customer whose shipment was withdrawn is `done` without a reply, and "Customers done" can count too many while a lot's stock is unread.
- A release notice that's confirmed late also erases a newer promise to return units.

**Work can be held up.**
- A call gets 10 seconds, and an answer about stock may have 64 MiB, which is about a million shipments. Beyond either, that lot's buyers aren't told.
- Calls that hang for one lot or customer can delay the others by minutes. A server that answers 500 to everything is slow to give up on, and a rate limit can take many updates.
- A command keeps the folder locked while it prints, so piping a long `customers` into `reply` or a pager can block other runs. Write it to a file first.
- A name with an invisible direction mark is set aside until the warehouse removes it.
- If the warehouse confirms a hold but doesn't show it, exit code 3 names no lot. Look at the Held column.
- A file in the folder can't be a link to one outside it.
