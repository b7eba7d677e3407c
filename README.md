# Device Lot Recall

`recall` traces suspect lots through a device maker's assembly and repacking records. It puts every affected lot on hold at the warehouse, notifies the buyers of whatever had already shipped, and prints a reconciliation of the quantities. When the suspect lots change, it sends only the additions and releases.

## Try it

    stet build                                         # writes the program to tmp/main
    python3 demo/with_servers.py demo/stock.json sh    # a shell with toy servers running

In that shell:

    cp -r demo/records tmp/tubing
    tmp/main trace tmp/tubing TUBE-1                   # only lists the affected lots
    tmp/main open tmp/tubing --id R-1 --reason 'The tubing may crack'
    tmp/main update tmp/tubing --suspect TUBE-1
    tmp/main update tmp/tubing --suspect TUBE-2 --clear TUBE-1
    tmp/main report tmp/tubing                         # changes nothing

The last command prints:

    Recall R-1. Suspect lots: TUBE-2
    Product          Lot     Made  Passed on  Surplus  Affected  Held  Shipped  Scrapped  Unaccounted
    Catheter         CATH-2   300         50        0       250   250        0         0            0
    Catheter         CATH-3   200          0        0       200   120       80         0            0
    Catheter         (all)    500         50        0       450   370       80         0            0
    Export catheter  PACK-1   150          0        0       150    90       60         0            0
    Tubing           TUBE-2   600        400        0       200   200        0         0            0
    Total                    1250        450        0       800   660      140         0            0

Units that were *passed on* are counted in the lots that they went into. A *surplus* is units that the warehouse has seen beyond what the records allow. So Affected is Made − Passed on + Surplus, and the last four columns add up to it.

For real servers, set `WAREHOUSE_URL`, `WAREHOUSE_TOKEN`, `NOTICES_URL` and `NOTICES_TOKEN`. A URL has to be https unless it's on the same machine.

The exit code is 0 if nothing is left to send, 1 for an error, 2 for a wrong command line, and 3 if work is left. After a 3, run `update`, which needs no options. After an error or a crash, run the same command again.

## The folder

Each recall has a folder, in which you supply three CSV files, each with a header row.

| File | Columns | A row says |
|-|-|-|
| lots.csv | `lot,product,quantity` | how many units of a lot were made or received, rejects included |
| assembly.csv | `from_lot,to_lot,quantity` | that this many units of one lot were built into another |
| repacking.csv | `from_lot,to_lot,quantity` | that this many units moved to another lot. They have to add up to that lot's quantity |

The program keeps recall.json there, with what everyone has been told. Don't delete it, edit it or put back an older copy.

## The servers

Calls have a bearer token, and bodies are JSON.

| Server | Call | Body |
|-|-|-|
| warehouse | `PUT /orders/ID` | `recall`, `lot`, and `action`, which is `hold` or `release` |
| notices | `PUT /notices/ID` | `recall`, `reason`, `customer`, `product`, `lot`, `shipment`, `quantity`, and `kind`, which is `recall` or `release` |
| each | `DELETE` of the same path | none. It cancels an unconfirmed message that's no longer true |
| warehouse | `GET /stock?lot=LOT` | none |

The first call about an ID decides it for good: a PUT is acted on, and a DELETE means that no PUT ever will be. Every call about that ID is answered with a 2xx and `{"state": "delivered"}` or `{"state": "canceled"}`.

A hold is in force by the time that it's confirmed, and a lot doesn't ship while any recall holds it. A release lifts only its own recall's hold. The answer about stock is up to date, has zeros and empty lists for a lot that the warehouse never had, and looks like this:

    {"on_hand": 165, "scrapped": 5, "held_by": ["R-1"],
     "shipments": [{"id": "S1", "customer": "Acme", "quantity": 120, "returned": 0}]}

## What's proved, and what isn't

Proved:
- The trace finds every lot that a suspect lot leads to, and no other. A change of suspects drops only the lots that it clears by name.
- A release is sent, to the warehouse or to a customer, only for a lot that the trace of the remaining suspect lots didn't find. A hold or a recall notice is sent only for one that it did.
- The reconciliation counts each affected lot once. Its held, shipped and scrapped units are the warehouse's figures, and with those unaccounted for, they add up to its affected units. None of the four is negative.
- In recall.json, no lot and no customer's units get the same news twice running. A new message is made only when the news has changed, and is saved before it's sent.
- `report`'s survey of the stock sends no order or notice, and saves nothing.

Only tested:
- Reading the CSV files, forming the HTTP calls and their ids, and printing.
- That every affected lot gets its hold, and every shipment its notice, even one that leaves just before the hold.
- That no customer hears the same news twice and the next run finishes the work, through kills, power cuts, lost or late calls and runs at the same time. This relies on the servers' promises above.

Checked on every run: the records agree with each other, and the warehouse shows a hold on each affected lot.
