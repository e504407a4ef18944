{
  "date": "2027-01-07",
  "freight": {"amount": 0, "currency": "AED"},
  "lines": [
    {"code": "6907.22", "value": {"amount": 10000, "currency": "AED"}, "kg": 100, "origin": "IN",
     "documents": [{"kind": "origin-certificate"}]}
  ]
}
