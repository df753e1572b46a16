return,line,amount
ann,business,9000
ann,other,4000
bo,wages,52000
bo,business,7000
bo,rents,6000
