{
  "supplier": "Müller Verpackungstechnik GmbH",
  "max_connectors_in_a_row": 3,
  "models": [
    {
      "id": "RS-14", "name": "Rinser, 24 grippers", "station": "rinser", "price_eur": 48000,
      "capacity_per_hour": {"PET 0.5 l": 14000, "Glass 0.7 l": 9000}, "reject_percent": 0.1,
      "inlet": {"height_mm": 1100}, "outlet": {"height_mm": 1100},
      "utilities": {"power_kw": 2.2, "air_nl_per_min": 150, "water_l_per_hour": 900}
    },
    {
      "id": "RS-24", "name": "Rinser, 40 grippers", "station": "rinser", "price_eur": 71000,
      "capacity_per_hour": {"PET 0.5 l": 24000, "Glass 0.7 l": 16000}, "reject_percent": 0.1,
      "inlet": {"height_mm": 1100}, "outlet": {"height_mm": 1100},
      "utilities": {"power_kw": 3.7, "air_nl_per_min": 240, "water_l_per_hour": 1500}
    },
    {
      "id": "FL-12", "name": "Filler, 24 valves", "station": "filler", "price_eur": 186000,
      "max_side_by_side": 2,
      "capacity_per_hour": {"PET 0.5 l": 12400, "Glass 0.7 l": 8000}, "reject_percent": 0.8,
      "inlet": {"height_mm": 1100}, "outlet": {"height_mm": 1100},
      "utilities": {"power_kw": 7.5, "air_nl_per_min": 420, "water_l_per_hour": 300}
    },
    {
      "id": "FL-18", "name": "Filler, 36 valves", "station": "filler", "price_eur": 243000,
      "max_side_by_side": 2,
      "capacity_per_hour": {"PET 0.5 l": 18000, "Glass 0.7 l": 12000}, "reject_percent": 0.6,
      "inlet": {"height_mm": 1200}, "outlet": {"height_mm": 1200},
      "utilities": {"power_kw": 11, "air_nl_per_min": 600, "water_l_per_hour": 450}
    },
    {
      "id": "CP-15", "name": "Capper, 8 heads", "station": "capper", "price_eur": 54000,
      "capacity_per_hour": {"PET 0.5 l": 15000, "Glass 0.7 l": 10000}, "reject_percent": 0.4,
      "inlet": {"height_mm": 1100}, "outlet": {"height_mm": 1100},
      "utilities": {"power_kw": 3, "air_nl_per_min": 180}
    },
    {
      "id": "CP-22", "name": "Capper, 12 heads", "station": "capper", "price_eur": 76000,
      "capacity_per_hour": {"PET 0.5 l": 22000, "Glass 0.7 l": 15000}, "reject_percent": 0.3,
      "inlet": {"height_mm": 1200}, "outlet": {"height_mm": 1200},
      "utilities": {"power_kw": 4.5, "air_nl_per_min": 260}
    },
    {
      "id": "CW-20", "name": "Checkweigher with pusher", "station": "checkweigher", "price_eur": 21500,
      "capacity_per_hour": {"PET 0.5 l": 20000, "Glass 0.7 l": 14000}, "reject_percent": 1.5,
      "inlet": {"height_mm": 1100}, "outlet": {"height_mm": 1100},
      "utilities": {"power_kw": 0.6, "air_nl_per_min": 40}
    },
    {
      "id": "LB-13", "name": "Labeler, linear", "station": "labeler", "price_eur": 62000,
      "capacity_per_hour": {"PET 0.5 l": 13000, "Glass 0.7 l": 9000}, "reject_percent": 0.7,
      "inlet": {"height_mm": 950}, "outlet": {"height_mm": 950},
      "utilities": {"power_kw": 4, "air_nl_per_min": 120}
    },
    {
      "id": "LB-21", "name": "Labeler, rotary", "station": "labeler", "price_eur": 98000,
      "capacity_per_hour": {"PET 0.5 l": 21000, "Glass 0.7 l": 15000}, "reject_percent": 0.5,
      "inlet": {"height_mm": 1100}, "outlet": {"height_mm": 1100},
      "utilities": {"power_kw": 6.5, "air_nl_per_min": 200}
    },
    {
      "id": "DC-30", "name": "Laser date coder", "station": "date coder", "price_eur": 14900,
      "capacity_per_hour": {"PET 0.5 l": 30000}, "reject_percent": 0,
      "inlet": {"height_mm": 950}, "outlet": {"height_mm": 950},
      "utilities": {"power_kw": 0.8}
    },
    {
      "id": "VI-25", "name": "Camera inspection", "station": "inspection", "price_eur": 33400,
      "capacity_per_hour": {"PET 0.5 l": 25000, "Glass 0.7 l": 18000}, "reject_percent": 1.2,
      "inlet": {"height_mm": 950}, "outlet": {"height_mm": 930},
      "utilities": {"power_kw": 1.1, "air_nl_per_min": 60}
    },
    {
      "id": "PK-16", "name": "Wrap-around case packer", "station": "case packer", "price_eur": 139000,
      "capacity_per_hour": {"PET 0.5 l": 16000, "Glass 0.7 l": 11000}, "reject_percent": 0.2,
      "inlet": {"height_mm": 900, "transfer": "multi-lane"}, "outlet": {"height_mm": 700, "transfer": "cases"},
      "utilities": {"power_kw": 9, "air_nl_per_min": 650}
    },
    {
      "id": "PK-26", "name": "Twin-lane case packer", "station": "case packer", "price_eur": 197000,
      "capacity_per_hour": {"PET 0.5 l": 26000, "Glass 0.7 l": 18000}, "reject_percent": 0.2,
      "inlet": {"height_mm": 900, "transfer": "multi-lane"}, "outlet": {"height_mm": 700, "transfer": "cases"},
      "utilities": {"power_kw": 14, "air_nl_per_min": 980}
    }
  ],
  "connectors": [
    {
      "id": "TP-30", "name": "Roller transfer plate, 0.5 m", "kind": "adapter", "price_eur": 850,
      "capacity_per_hour": {"PET 0.5 l": 20000, "Glass 0.7 l": 12000},
      "max_rise_mm": 0, "max_drop_mm": 30,
      "utilities": {"power_kw": 0}
    },
    {
      "id": "IC-150", "name": "Incline conveyor, 2 m", "kind": "conveyor", "price_eur": 6400,
      "capacity_per_hour": {"PET 0.5 l": 16000, "Glass 0.7 l": 11000},
      "max_rise_mm": 150, "max_drop_mm": 150,
      "utilities": {"power_kw": 0.55}
    },
    {
      "id": "IC-400", "name": "Side-grip conveyor, 4 m", "kind": "conveyor", "price_eur": 14800,
      "capacity_per_hour": {"PET 0.5 l": 28000, "Glass 0.7 l": 20000},
      "max_rise_mm": 400, "max_drop_mm": 400,
      "utilities": {"power_kw": 1.5}
    },
    {
      "id": "LD-3", "name": "Lane divider", "kind": "adapter", "price_eur": 17200,
      "capacity_per_hour": {"PET 0.5 l": 26000, "Glass 0.7 l": 18000},
      "max_rise_mm": 0, "max_drop_mm": 0, "outlet_transfer": "multi-lane",
      "utilities": {"power_kw": 0.75}
    }
  ],
  "junctions": [
    {
      "id": "SP-2", "name": "Two-way splitter", "kind": "splitter", "price_eur": 12600,
      "capacity_per_hour": {"PET 0.5 l": 36000, "Glass 0.7 l": 24000}, "max_branches": 2,
      "inlet": {"height_mm": 1100}, "outlet": {"height_mm": 1100},
      "utilities": {"power_kw": 0.75, "air_nl_per_min": 30}
    },
    {
      "id": "MG-2", "name": "Two-way merger", "kind": "merger", "price_eur": 9800,
      "capacity_per_hour": {"PET 0.5 l": 36000, "Glass 0.7 l": 24000}, "max_branches": 2,
      "inlet": {"height_mm": 1100}, "outlet": {"height_mm": 1100},
      "utilities": {"power_kw": 0.55}
    }
  ]
}
