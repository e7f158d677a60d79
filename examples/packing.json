{
  "trip": {"start": "2027-03-01", "end": "2027-03-10", "spare_kg": 30},
  "items": [
    {"name": "Socket", "source": "site",
     "provides": [{"power": {"volts": 230, "hertz": 50, "watts": 1000, "connector": "type G"}}]},
    {"name": "Ventilator", "source": "offer", "priority": 1, "kg": 20,
     "needs": [
       {"power": {"volts": {"min": 220, "max": 240}, "hertz": [50], "watts": 400, "connector": "type G"}},
       {"accessory": "regulator"}],
     "uses": [{"consumable": "filter", "per_day": 1}]},
    {"name": "Warmer", "source": "offer", "priority": 2, "kg": 5,
     "needs": [
       {"power": {"volts": {"min": 220, "max": 240}, "hertz": [50], "watts": 700, "connector": "type G"}}]},
    {"name": "Monitor", "source": "offer", "priority": 3, "kg": 8},
    {"name": "Drill", "source": "offer", "priority": 4, "kg": 3},
    {"name": "Old regulator", "source": "offer", "kg": 8, "provides": [{"accessory": "regulator"}]},
    {"name": "New regulator", "source": "catalog", "kg": 2, "provides": [{"accessory": "regulator"}]},
    {"name": "Filters", "source": "shipment",
     "lot": {"consumable": "filter", "units": 10, "expires": "2029-01-31"}}
  ]
}
