#!/usr/bin/env python3
"""Recalls and then clears a long chain of lots, each with two shipments, with the built program."""
import json
import os
import subprocess
import sys
from pathlib import Path

lot_count = int(sys.argv[1]) if len(sys.argv) > 1 else 3000
lots = [f"L{number}" for number in range(lot_count)]

# Each lot goes into the next two, so the number of ways to reach a lot grows exponentially.
targets = {lot: lots[at + 1 : at + 3] for at, lot in enumerate(lots)}
header = "from_lot,to_lot,quantity\n"
Path("lots.csv").write_text("lot,product,quantity\n" + "".join(f"{lot},Part,10\n" for lot in lots))
Path("assembly.csv").write_text(header + "".join(f"{a},{b},1\n" for a in lots for b in targets[a]))
Path("repacking.csv").write_text(header)

shipments = [{"id": name, "customer": name, "quantity": 1} for name in ["Acme", "Borealis"]]
stock = {lot: {"on_hand": 8 - len(targets[lot]), "shipments": shipments} for lot in lots}
Path("stock.json").write_text(json.dumps(stock))

commands = """
"$PROGRAM" open . --id R-1 --reason Cracks
"$PROGRAM" update . --suspect L0 > widened
"$PROGRAM" update . > repeated
"$PROGRAM" reply . --customer Acme --lot L0 --used 1
"$PROGRAM" rename . --customer Acme --to Zenith > renamed
"$PROGRAM" customers . > followed || test $? = 4
"$PROGRAM" update . --clear L0 > narrowed
"""
with_servers = Path(__file__).parent / "../demo/with_servers.py"
subprocess.run([sys.executable, with_servers, "stock.json", "sh", "-ec", commands], check=True)

sent = [Path(name).read_text().count("Confirmed") for name in ["widened", "repeated", "narrowed"]]
assert sent == [3 * lot_count, 0, 3 * lot_count], sent

held = sum(shelf["on_hand"] for shelf in stock.values())
totals = Path("widened").read_text().split()[-4:]
assert totals == [str(held), str(2 * lot_count), "0", "0"], totals

units = 2 * lot_count
*_, total, _ = Path("followed").read_text().splitlines()
assert total.split() == f"Total {units} {units} 0 0 1 0 {units - 1}".split(), total

assert Path("renamed").read_text() == f"Acme is now Zenith, with {lot_count} told\n"
assert Path("narrowed").read_text().count("notice to Zenith") == lot_count
