Student,Status,Total (50),Percent,Thesis (10),Evidence (15),Organization (10),Style (8),Conventions (7),Fix first
"Maya Okafor","Done","45","90","10","14","9","8","4","Comma splice; Claim needs evidence; Abrupt transition"
"Daniel Reyes","Done","35","70","4.5","11.5","7.5","7.5","4","Thesis takes no side; Conclusion only repeats; Claim needs evidence"
"Priya Raman","Done","49","98","10","15","10","8","6","Missing citation; Comma splice"
"Tyler Brandt","Done","34","68","10","9","6.5","6.5","2","Claim needs evidence; Conclusion only repeats; Spelling or wrong word"
"Hana Sato","In progress","47.5","95","10","12.5","10","8","7","Quote isn't explained; Missing citation"
Omar Haddad,Waiting,,,,,,,,
Lucía Fernández,Waiting,,,,,,,,
