payment_id,merchant,cleared_at,amount
p3,acme,2027-01-04T16:00:00Z,100.00
p2,acme,2027-01-04T15:00:00Z,400.00
