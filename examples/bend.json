{
  "sun": {"azimuth": 305, "elevation": 40},
  "view": {"x": 0, "y": 0, "width": 480},
  "boats": [
    {"name": "Delta Belle", "length": 32, "course": [
      {"time": 0, "x": -330, "y": -95},
      {"time": 30, "x": -180, "y": -95},
      {"time": 45, "x": -105, "y": -95},
      {"time": 60, "x": -30, "y": -92},
      {"time": 75, "x": 43, "y": -76},
      {"time": 90, "x": 104, "y": -33},
      {"time": 105, "x": 132, "y": 35},
      {"time": 120, "x": 116, "y": 107}
    ]},
    {"name": "Kingfisher", "length": 9, "course": [
      {"time": 55, "x": -260, "y": 130},
      {"time": 70, "x": -201, "y": 118},
      {"time": 80, "x": -163, "y": 106},
      {"time": 90, "x": -128, "y": 88},
      {"time": 100, "x": -92, "y": 70},
      {"time": 110, "x": -53, "y": 63},
      {"time": 120, "x": -14, "y": 72}
    ]}
  ],
  "moorings": [
    {"name": "Town Quay", "x": 20, "y": -130},
    {"name": "Willow Steps", "x": -170, "y": 120},
    {"name": "Eel Island", "x": 95, "y": 5},
    {"name": "Mill Pool", "x": 200, "y": 135}
  ]
}
