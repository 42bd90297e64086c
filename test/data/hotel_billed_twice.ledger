{"crc32":2987134855,"ledger":{"client":"Acme Freight","currency":"USD","invoices":[{"through":"2026-03-31","lines":[{"work":{"date":"2026-03-02","person":"Ann","project":"Atlas","task":"interviews"},"terms":{"role":"partner","phase":"Discovery","standard_rate":450.00,"hourly":400.00,"increment":{"minutes":15,"rounding":"up"},"percent_billed":100.00},"minutes":115,"write_downs":[]},{"work":{"date":"2026-03-02","person":"Ann","project":"Atlas","task":"site travel"},"terms":{"role":"partner","phase":"Discovery","standard_rate":450.00,"hourly":400.00,"increment":{"minutes":15,"rounding":"up"},"percent_billed":50.00},"minutes":120,"write_downs":[]},{"work":{"date":"2026-03-02","person":"Bo","project":"Atlas","task":"interviews"},"terms":{"role":"analyst","phase":"Discovery","standard_rate":180.00,"hourly":160.00,"increment":{"minutes":15,"rounding":"up"},"percent_billed":100.00},"minutes":170,"write_downs":[]},{"work":{"date":"2026-03-03","person":"Bo","project":"Atlas","task":"modeling"},"terms":{"role":"analyst","phase":"Delivery","standard_rate":180.00,"hourly":175.00,"increment":{"minutes":15,"rounding":"up"},"percent_billed":100.00},"minutes":455,"write_downs":[]}],"phases":[{"id":{"project":"Atlas","name":"Discovery"},"billed":1500.00},{"id":{"project":"Atlas","name":"Delivery"},"billed":1356.25}],"fees":{"original":3637.50,"billed":2813.44,"by_step":[290.42,-89.17,400.00,0.00,180.00,42.81]},"expenses":[{"date":"2026-03-02","project":"Atlas","description":"Hotel\nTwo nights","amount":300.00}]},{"through":"2026-04-30","lines":[],"phases":[],"fees":{"original":0.00,"billed":0.00,"by_step":[0.00,0.00,0.00,0.00,0.00,0.00]},"expenses":[{"date":"2026-03-02","project":"Atlas","description":"Hotel\r\nTwo nights","amount":300.00}]}]}}