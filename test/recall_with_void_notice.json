{"id":"R-1","nonce":"2a4b9b223b2d6ed4a3a1090030bbbe0a","reason":"Cracks","suspects":["CATH-3"],"ever_suspected":["CATH-3"],"traced_links":[{"source":"TUBE-1","target":"CATH-1"},{"source":"TUBE-1","target":"CATH-2"},{"source":"TUBE-2","target":"CATH-2"},{"source":"TUBE-2","target":"CATH-3"},{"source":"HUB-1","target":"CATH-1"},{"source":"HUB-1","target":"CATH-2"},{"source":"HUB-1","target":"CATH-3"},{"source":"CATH-1","target":"PACK-1"},{"source":"CATH-2","target":"PACK-1"}],"ledger":{"threads":[[{"stock":"CATH-3"},{"heard":["recalled"],"settled_count":1}],[{"delivery":{"product":"Syringe","lot":"CATH-3","shipment":"S1","customer":"Acem","units_before":0,"quantity":80}},{"settled_count":1,"is_void":true}],[{"delivery":{"product":"Catheter","lot":"CATH-3","shipment":"S1","customer":"Acme","units_before":0,"quantity":80}},{"heard":["recalled"],"settled_count":1}]]},"urls":{"warehouse":"https://warehouse.example","notices":"https://notices.example"},"corrected_products":{"CATH-3":"Catheter"}}