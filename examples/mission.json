{
  "trip": {"start": "2027-03-01", "end": "2027-03-10"},
  "items": [
    {"name": "Theatre sockets", "source": "site",
     "provides": [{"power": {"volts": 230, "hertz": 50, "watts": 3000, "connector": "type G"}}]},
    {"name": "Oxygen cylinders", "source": "site",
     "provides": [{"gas": {"gas": "oxygen", "kpa": 13700, "connector": "bullnose"}}]},
    {"name": "Scope port", "source": "site", "provides": [{"connector": "HDMI"}]},
    {"name": "Host staff", "source": "site", "provides": [{"skill": "anaesthesia"}]},
    {"name": "Old circuits", "source": "site",
     "lot": {"consumable": "breathing circuit", "units": 200, "expires": "2027-03-05"}},

    {"name": "Transformer", "source": "shipment",
     "needs": [{"power": {"volts": {"min": 220, "max": 240}, "hertz": [50], "watts": 100, "connector": "type F"}}],
     "provides": [{"power": {"volts": 120, "hertz": 50, "watts": 900, "connector": "type B"}}]},
    {"name": "Plug adapter", "source": "shipment",
     "needs": [{"power": {"volts": {"min": 230, "max": 230}, "hertz": [50], "watts": 0, "connector": "type G"}}],
     "provides": [{"power": {"volts": 230, "hertz": 50, "watts": 2000, "connector": "type F"}}]},
    {"name": "Packed circuits", "source": "shipment",
     "lot": {"consumable": "breathing circuit", "units": 20, "expires": "2028-06-30"}},

    {"name": "Suction pump", "source": "offer",
     "needs": [{"power": {"volts": {"min": 110, "max": 127}, "hertz": [50, 60], "watts": 200, "connector": "type B"}}]},
    {"name": "Ventilator", "source": "offer",
     "needs": [{"gas": {"gas": "oxygen", "kpa": {"min": 280, "max": 600}, "connector": "DISS"}},
               {"skill": "anaesthesia"}],
     "uses": [{"consumable": "breathing circuit", "per_day": 4}]},
    {"name": "Laparoscope", "source": "offer",
     "needs": [{"connector": "HDMI"}, {"accessory": "light cable"}]},
    {"name": "Light cable", "source": "offer", "provides": [{"accessory": "light cable"}]},
    {"name": "Centrifuge", "source": "offer",
     "needs": [{"power": {"volts": {"min": 120, "max": 120}, "hertz": [60], "watts": 300, "connector": "type B"}}]},
    {"name": "Sutures", "source": "offer",
     "lot": {"consumable": "suture", "units": 500, "expires": "2027-03-09"}},

    {"name": "Regulator", "source": "catalog",
     "needs": [{"gas": {"gas": "oxygen", "kpa": {"min": 1000, "max": 20000}, "connector": "bullnose"}}],
     "provides": [{"gas": {"gas": "oxygen", "kpa": 400, "connector": "DISS"}}]},
    {"name": "Box of circuits", "source": "catalog",
     "lot": {"consumable": "breathing circuit", "units": 25, "expires": "2029-01-31"}}
  ]
}
