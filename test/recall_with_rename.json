{"id":"R-1","nonce":"16cc02a1d1875564d914806ee332e15c","reason":"Cracks","suspects":["CATH-3"],"ever_suspected":["CATH-3"],"traced_links":[{"source":"TUBE-1","target":"CATH-1"},{"source":"TUBE-1","target":"CATH-2"},{"source":"TUBE-2","target":"CATH-2"},{"source":"TUBE-2","target":"CATH-3"},{"source":"HUB-1","target":"CATH-1"},{"source":"HUB-1","target":"CATH-2"},{"source":"HUB-1","target":"CATH-3"},{"source":"CATH-1","target":"PACK-1"},{"source":"CATH-2","target":"PACK-1"}],"ledger":{"threads":[[{"stock":"CATH-3"},{"heard":["recalled"],"settled_count":1}],[{"delivery":{"product":"Catheter","lot":"CATH-3","shipment":"S1","customer":"Cedar","units_before":0,"quantity":80}},{"heard":["recalled"],"settled_count":1}]]},"replies":[[{"customer":"Cedar","lot":"CATH-3"},{"returning":0,"destroyed":0,"used":30}]],"renames":[{"from":"Acme","to":"Cedar","shipments":["S1"]}]}