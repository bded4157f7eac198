{"trace":"4bf92f3577b34da6a3ce929d0e0e4736","id":3,"parent":1,"service":"cart","operation":"load","start":1799409600005000000,"end":1799409600025000000}
{"trace":"4bf92f3577b34da6a3ce929d0e0e4736","id":2,"parent":1,"service":"stock","operation":"reserve","start":1799409600004000000,"end":1799409600040000000}
{"trace":"4bf92f3577b34da6a3ce929d0e0e4736","id":5,"parent":4,"service":"bank","operation":"charge","start":1799409597047000000,"end":1799409597113000000,"error":true}
{"trace":"4bf92f3577b34da6a3ce929d0e0e4736","id":4,"parent":1,"service":"web","operation":"call bank","start":1799409600045000000,"end":1799409600115000000,"error":true}
{"trace":"4bf92f3577b34da6a3ce929d0e0e4736","id":1,"service":"web","operation":"POST /checkout","start":1799409600000000000,"end":1799409600120000000,"error":true}
{"trace":"4bf92f3577b34da6a3ce929d0e0e4736","id":6,"parent":1,"service":"mail","operation":"send apology","start":1799409600300000000,"end":1799409600350000000,"async":true}
{"trace":"00000000000000000000000000000001","id":1,"service":"web","operation":"GET /health","start":1799409600001000000,"end":1799409600002000000}
{"trace":"00000000000000000000000000000002","id":1,"service":"web","operation":"GET /health","start":1799409600002000000,"end":1799409600003000000}
{"trace":"00000000000000000000000000000003","id":1,"service":"web","operation":"GET /health","start":1799409600003000000,"end":1799409600004000000}
{"trace":"00000000000000000000000000000004","id":1,"service":"web","operation":"GET /health","start":1799409600004000000,"end":1799409600005000000}
{"trace":"00000000000000000000000000000005","id":1,"service":"web","operation":"GET /health","start":1799409600005000000,"end":1799409600006000000}
{"trace":"00000000000000000000000000000006","id":1,"service":"web","operation":"GET /health","start":1799409600006000000,"end":1799409600007000000}
