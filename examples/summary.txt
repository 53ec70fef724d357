Offer A-2027-014 for Schwarzwälder Quellen GmbH & Co. KG

Item  Function     Model  Supports/h           Price
   1  rinser       RS-14      13,693   48,000.00 EUR
   2  filler       FL-12      12,139  186,000.00 EUR
   3  capper       CP-15      14,805   54,000.00 EUR
   4  adapter      TP-30      19,820      850.00 EUR
   5  adapter      TP-30      19,820      850.00 EUR
   6  adapter      TP-30      19,820      850.00 EUR
   7  adapter      TP-30      19,820      850.00 EUR
   8  adapter      TP-30      19,820      850.00 EUR
   9  labeler      LB-13      12,883   62,000.00 EUR
  10  adapter      TP-30      19,960      850.00 EUR
  11  adapter      TP-30      19,960      850.00 EUR
  12  adapter      LD-3       25,948   17,200.00 EUR
  13  case packer  PK-16      15,968  139,000.00 EUR
      Total                           512,150.00 EUR

Promised: 12,000 per hour of PET 0.5 l.
Output is limited to 12,139 per hour by the filler FL-12 (item 2).

Extra                         Price   Total with it
checkweigher          88,300.00 EUR  600,450.00 EUR
date coder            14,900.00 EUR  527,050.00 EUR
inspection            64,350.00 EUR  576,500.00 EUR
all extras together  135,750.00 EUR  647,900.00 EUR
