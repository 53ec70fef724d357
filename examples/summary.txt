Offer A-2027-014 for Schwarzwälder Quellen GmbH & Co. KG

Item  Function     Model   Supports/h           Price
   1  rinser       RS-14       13,693   48,000.00 EUR
   2  filler       FL-12       12,139  186,000.00 EUR
   3  capper       CP-15       14,805   54,000.00 EUR
   4  conveyor     IC-150      15,856    6,400.00 EUR
   5  labeler      LB-13       12,883   62,000.00 EUR
   6  adapter      TP-30       19,960      850.00 EUR
   7  adapter      TP-30       19,960      850.00 EUR
   8  adapter      LD-3        25,948   17,200.00 EUR
   9  case packer  PK-16       15,968  139,000.00 EUR
      Total                            514,300.00 EUR

Promised: 12,000 per hour of PET 0.5 l.
Output is limited to 12,139 per hour by the filler FL-12 (item 2).

Extra                         Price   Total with it
checkweigher          91,300.00 EUR  605,600.00 EUR
date coder            14,900.00 EUR  529,200.00 EUR
inspection            67,350.00 EUR  581,650.00 EUR
all extras together  138,750.00 EUR  653,050.00 EUR
