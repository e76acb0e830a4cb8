from_volume,percent,fixed_fee
0,2.9,0.30
1000,2.5,0.30
5000,2.0,0.10
