{
  "receivers": ["127.0.0.1"],
  "vessels": [
    {"name": "Moda", "mmsi": 271000001},
    {"name": "Suadiye", "mmsi": 271000002}
  ],
  "piers": [
    {"name": "Kadıköy", "latitude": 40.9928, "longitude": 29.0230, "radius": 120},
    {"name": "Haydarpaşa", "latitude": 40.9967, "longitude": 29.0180},
    {"name": "Karaköy", "latitude": 41.0217, "longitude": 28.9750}
  ],
  "timetable": [
    {"name": "K1", "vessel": "Moda", "days": ["mon", "tue", "wed", "thu", "fri"], "stops": [
      {"pier": "Kadıköy", "time": "08:00"},
      {"pier": "Haydarpaşa", "time": "08:04"},
      {"pier": "Karaköy", "time": "08:20"}
    ]},
    {"name": "K2", "vessel": "Moda", "from": "2026-09-14", "except": ["2026-10-29"], "stops": [
      {"pier": "Karaköy", "time": "08:30"},
      {"pier": "Kadıköy", "time": "08:50"}
    ]}
  ]
}
