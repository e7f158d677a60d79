{
  "trip": {"start": "2027-03-01", "end": "2027-03-10"},
  "items": [
    {"name": "Packed circuits", "source": "shipment",
     "lot": {"consumable": "circuit", "units": 50, "expires": "2029-01-31"}},
    {"name": "Ventilator", "source": "offer", "priority": 1,
     "uses": [{"consumable": "circuit", "per_day": 10}]},
    {"name": "Box of circuits", "source": "catalog", "available": 7,
     "lot": {"consumable": "circuit", "units": 25, "expires": "2029-01-31"}},
    {"name": "Anaesthesia machine", "source": "offer", "priority": 2,
     "uses": [{"consumable": "circuit", "per_day": 12}]}
  ]
}
