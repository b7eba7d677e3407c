{"id":"R-1","nonce":"251b2f5b71fc461f3523646eda4e4a85","reason":"Cracks","suspects":["TUBE-1","TUBE-2"],"ever_suspected":["TUBE-1","TUBE-2"],"traced_links":[{"source":"TUBE-1","target":"CATH-1"},{"source":"TUBE-1","target":"CATH-2"},{"source":"TUBE-2","target":"CATH-2"},{"source":"TUBE-2","target":"CATH-3"},{"source":"HUB-1","target":"CATH-1"},{"source":"HUB-1","target":"CATH-2"},{"source":"HUB-1","target":"CATH-3"},{"source":"CATH-1","target":"PACK-1"},{"source":"CATH-2","target":"PACK-1"}],"ledger":{"threads":[[{"stock":"TUBE-1"},{"heard":["recalled"],"settled_count":1}],[{"stock":"TUBE-2"},{"heard":["recalled"],"settled_count":1}],[{"stock":"CATH-2"},{"heard":["recalled"],"settled_count":1}],[{"stock":"CATH-3"},{"heard":["recalled"],"settled_count":1}],[{"stock":"PACK-1"},{"heard":["recalled"],"settled_count":1}],[{"stock":"CATH-1"},{"heard":["recalled"],"settled_count":1}],[{"delivery":{"product":"Catheter","lot":"CATH-3","shipment":"S1","customer":"Acme","units_before":0,"quantity":80}},{"heard":["recalled"],"settled_count":1}],[{"delivery":{"product":"Export catheter","lot":"PACK-1","shipment":"S2","customer":"Borealis","units_before":0,"quantity":60}},{"heard":["recalled"],"settled_count":1}],[{"delivery":{"product":"Catheter","lot":"CATH-1","shipment":"S1","customer":"Acme","units_before":0,"quantity":120}},{"heard":["recalled"],"settled_count":1}]]},"replies":[[{"customer":"Acme","lot":"CATH-1"},{"returning":70,"destroyed":0,"used":30}]]}