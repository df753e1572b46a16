category,line
salary,wages
fees,business
fees,other
card,business
card,rents
rent,rents
interest,interest
