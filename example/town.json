{
  "name": "Kivuli",
  "neighborhoods": [
    {"name": "Mill Hill", "at": [44000, 53500]},
    {"name": "Old Town", "at": [50000, 51200]},
    {"name": "Tea Farms", "at": [55500, 54200]},
    {"name": "Brickfields", "at": [44500, 48700]},
    {"name": "Riverside", "at": [50500, 46300]},
    {"name": "Eastgate", "at": [56000, 48700]}
  ],
  "places": [
    {"name": "Waiting post", "at": [49500, 50000]},
    {"name": "Market", "at": [45000, 52400]},
    {"name": "Hospital", "at": [54500, 53000]},
    {"name": "Ferry", "at": [47000, 45600]},
    {"name": "Bus park", "at": [57000, 47400]}
  ],
  "routes": [
    {"name": "Market", "path": [[49500, 50000], [47000, 50200], [45600, 51200], [45000, 52400]]},
    {"name": "Hospital", "path": [[49500, 50000], [52800, 50200], [53600, 52200], [54500, 53000]]},
    {
      "name": "Ferry",
      "speed_kmh": 18,
      "path": [[49500, 50000], [48600, 48600], [48200, 46800], [47000, 45600]]
    },
    {
      "name": "Bus park",
      "speed_kmh": 30,
      "path": [[49500, 50000], [51500, 48600], [53200, 47400], [57000, 47400]]
    }
  ]
}
