payment_id,merchant,cleared_at,amount
p5,acme,2027-01-31T22:00:00Z,200.00
p6,acme,2027-02-01T09:00:00Z,300.00
