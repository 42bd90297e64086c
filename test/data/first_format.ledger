{"crc32":3167656911,"ledger":{"client":"Café","currency":"USD","invoices":[{"through":"2026-03-31","lines":[{"work":{"date":"2026-03-02","person":"Ann","project":"Atlas","task":"design"},"terms":{"role":"partner","phase":"Discovery","standard_rate":360.00,"hourly":300.00,"increment":{"minutes":1,"rounding":"up"},"percent_billed":100.00},"minutes":50,"write_downs":[{"work":{"date":"2026-03-02","person":"Ann","project":"Atlas","task":"design"},"amount":12.50,"reason":"Café"}]}],"phases":[{"id":{"project":"Atlas","name":"Discovery"},"billed":237.50}],"fees":{"original":300.00,"billed":237.50,"by_step":[50.00,0.00,0.00,12.50,0.00,0.00]},"expenses":[{"date":"2026-03-02","project":"Atlas","description":"Café","amount":80.25}]}]}}