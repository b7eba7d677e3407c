{"id":"R-1","nonce":"cbdb11e23139b304a5a37fce1b57c954","reason":"Cracks","suspects":["CATH-3"],"ever_suspected":["CATH-3"],"traced_links":[{"source":"TUBE-1","target":"CATH-1"},{"source":"TUBE-1","target":"CATH-2"},{"source":"TUBE-2","target":"CATH-2"},{"source":"TUBE-2","target":"CATH-3"},{"source":"HUB-1","target":"CATH-1"},{"source":"HUB-1","target":"CATH-2"},{"source":"HUB-1","target":"CATH-3"},{"source":"CATH-1","target":"PACK-1"},{"source":"CATH-2","target":"PACK-1"}],"ledger":{"threads":[[{"stock":"CATH-3"},{"heard":["recalled"],"settled_count":1}],[{"delivery":{"product":"Catheter","lot":"CATH-3","shipment":"S1","customer":"Acme","units_before":0,"quantity":80}},{"heard":["recalled"],"settled_count":1}],[{"delivery":{"product":"Catheter","lot":"CATH-3","shipment":"S1","customer":"Acme","units_before":80,"quantity":10}},{"heard":["recalled"],"settled_count":1}],[{"delivery":{"product":"Catheter","lot":"CATH-3","shipment":"S4","customer":"Acme","units_before":0,"quantity":5}},{"heard":["recalled"],"settled_count":1}],[{"delivery":{"product":"Catheter","lot":"CATH-3","shipment":"S5","customer":"Acme","units_before":0,"quantity":20}},{"heard":[],"settled_count":0,"open":"recalled"}],[{"delivery":{"product":"Catheter","lot":"CATH-3","shipment":"S6","customer":"Cedar","units_before":0,"quantity":3}},{"heard":["recalled"],"settled_count":1}]]}}