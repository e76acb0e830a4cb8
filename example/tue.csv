payment_id,merchant,cleared_at,amount
p4,bolt,2027-01-05T09:00:00Z,50.00
p1,acme,2027-01-03T11:00:00Z,800.00
