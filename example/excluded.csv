report,reason
B3,paid to a namesake
