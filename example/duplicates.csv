report,also_in,amount,document
A2,A3,2000,Acme paid invoice 17 by card
