from_cents,below_cents,weight,ballast_cents,loss_limit_cents,max_mod
0,5000000,0.05,2500000,4000000,1.4
5000000,25000000,0.2,3000000,5000000,1.50
25000000,,0.45,9000000,,
