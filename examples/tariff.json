{
  "exchange_rates": [
    {"currency": "USD", "dirhams": 3.6725, "from": "2020-01-01"},
    {"currency": "EUR", "dirhams": 4.1, "from": "2027-01-01", "through": "2027-01-31"}
  ],
  "entries": [
    {"code": "22", "description": "Beverages", "from": "2020-01-01", "rate": {"percent": 5}},
    {"code": "2208", "description": "Spirits", "from": "2020-01-01", "rate": {"percent": 50}},
    {"code": "2402.20", "description": "Cigarettes", "from": "2020-01-01", "rate": {"percent": 100},
     "minimum": {"per_unit": {"unit": "stick", "dirhams": 0.1}}},
    {"code": "69", "description": "Ceramics", "from": "2020-01-01", "rate": {"percent": 5}},
    {"code": "72", "description": "Iron and steel", "from": "2020-01-01", "rate": {"percent": 5}},
    {"code": "7214", "description": "Steel bars", "from": "2026-07-01", "through": "2027-06-30",
     "rate": {"per_kg": 0.25}},
    {"code": "84", "description": "Machinery", "from": "2020-01-01", "rate": {"percent": 5}}
  ],
  "exemptions": [
    {"name": "gcc-origin", "from": "2020-01-01", "codes": ["72", "84"],
     "origins": ["BH", "KW", "OM", "QA", "SA"], "documents": ["origin-certificate"]}
  ],
  "preferences": [
    {"name": "india", "from": "2020-01-01", "codes": ["69", "72"], "origins": ["IN"],
     "documents": ["origin-certificate"], "rate": {"percent": 2}}
  ],
  "surcharges": [
    {"name": "tiles", "from": "2020-01-01", "codes": ["6907"], "origins": ["CN", "IN"],
     "rate": {"percent": 23.5}}
  ]
}
