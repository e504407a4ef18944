{
  "id": "invoice-4471",
  "date": "2027-01-07",
  "freight": {"amount": 100, "currency": "USD"},
  "insurance": {"amount": 50, "currency": "AED"},
  "lines": [
    {"code": "8450.11", "value": {"amount": 1000, "currency": "EUR"}, "kg": 120, "origin": "DE"},
    {"code": "2402.20", "value": {"amount": 200, "currency": "USD"}, "kg": 10, "origin": "TR",
     "quantity": {"count": 10000, "unit": "stick"}},
    {"code": "7214.20", "value": {"amount": 2500, "currency": "AED"}, "kg": 870, "origin": "OM",
     "documents": [{"kind": "origin-certificate", "through": "2027-03-31"}]}
  ]
}
