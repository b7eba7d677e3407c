{
  "TUBE-1": {"on_hand": 480, "scrapped": 20},
  "TUBE-2": {"on_hand": 200},
  "CATH-1": {"on_hand": 165, "scrapped": 5, "shipments": [{"id": "S1", "customer": "Acme", "quantity": 120}]},
  "CATH-2": {"on_hand": 250},
  "CATH-3": {"on_hand": 120, "shipments": [{"id": "S1", "customer": "Acme", "quantity": 80}]},
  "PACK-1": {"on_hand": 90, "shipments": [{"id": "S2", "customer": "Borealis", "quantity": 60}]}
}
