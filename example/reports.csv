report,return,payer,category,amount,corrects
A1,ann,Acme,fees,50000,
A2,ann,PayCo,card,10000,
A3,ann,Acme,fees,5000,A1
B1,bo,Mill,salary,48000,
B2,bo,PayCo,card,9500.25,
B3,bo,Lettings,rent,5000,
