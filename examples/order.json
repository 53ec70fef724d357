{
  "offer_number": "A-2027-014",
  "date": "2027-01-07",
  "customer": "Schwarzwälder Quellen GmbH & Co. KG",
  "product": "PET 0.5 l",
  "target_per_hour": 12000,
  "stations": [
    {"station": "rinser"},
    {"station": "filler"},
    {"station": "capper"},
    {"station": "checkweigher", "optional": true},
    {"station": "labeler"},
    {"station": "date coder", "optional": true},
    {"station": "inspection", "optional": true},
    {"station": "case packer"}
  ]
}
