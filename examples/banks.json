{
  "sun": {"azimuth": 305, "elevation": 40},
  "view": {"x": 0, "y": 0, "width": 480},
  "boats": [
    {"name": "Delta Belle", "length": 32, "course": [
      {"time": 0, "x": -330, "y": -95},
      {"time": 30, "x": -180, "y": -95},
      {"time": 45, "x": -105, "y": -95},
      {"time": 60, "x": -30, "y": -92},
      {"time": 75, "x": 43, "y": -76},
      {"time": 90, "x": 104, "y": -33},
      {"time": 105, "x": 132, "y": 35},
      {"time": 120, "x": 116, "y": 107}
    ]},
    {"name": "Kingfisher", "length": 9, "course": [
      {"time": 55, "x": -260, "y": 130},
      {"time": 70, "x": -201, "y": 118},
      {"time": 80, "x": -163, "y": 106},
      {"time": 90, "x": -128, "y": 88},
      {"time": 100, "x": -92, "y": 70},
      {"time": 110, "x": -53, "y": 63},
      {"time": 120, "x": -14, "y": 72}
    ]}
  ],
  "moorings": [
    {"name": "Town Quay", "x": 20, "y": -130},
    {"name": "Willow Steps", "x": -170, "y": 120},
    {"name": "Eel Island", "x": 95, "y": 5},
    {"name": "Mill Pool", "x": 200, "y": 135}
  ],
  "land": [
    {"name": "South Bank", "reflect": 0.2, "outline": [
      {"x": -420, "y": -135}, {"x": -406.5, "y": -136.4}, {"x": -387.6, "y": -138.6},
      {"x": -365.3, "y": -141.1}, {"x": -341.9, "y": -143.5}, {"x": -319.4, "y": -145.3},
      {"x": -300, "y": -146}, {"x": -283.7, "y": -145.3}, {"x": -268.7, "y": -143.6},
      {"x": -254.7, "y": -141.2}, {"x": -241.3, "y": -138.8}, {"x": -228.2, "y": -136.9},
      {"x": -215, "y": -136}, {"x": -202, "y": -136.5}, {"x": -189.4, "y": -137.9},
      {"x": -177.2, "y": -139.8}, {"x": -165, "y": -141.7}, {"x": -152.7, "y": -143.3},
      {"x": -140, "y": -144}, {"x": -126, "y": -143.7}, {"x": -110.7, "y": -142.8},
      {"x": -95.3, "y": -141.5}, {"x": -80.9, "y": -140.1}, {"x": -68.8, "y": -138.8},
      {"x": -60, "y": -138}, {"x": 70, "y": -138}, {"x": 76.5, "y": -135},
      {"x": 85.6, "y": -131.2}, {"x": 96.2, "y": -126.5}, {"x": 107.6, "y": -121},
      {"x": 118.5, "y": -114.9}, {"x": 128, "y": -108}, {"x": 136.4, "y": -100.3},
      {"x": 144.7, "y": -91.7}, {"x": 152.5, "y": -82.3}, {"x": 159.8, "y": -72.4},
      {"x": 166.3, "y": -62.3}, {"x": 172, "y": -52}, {"x": 176.6, "y": -41.3},
      {"x": 180.4, "y": -30}, {"x": 183.4, "y": -18.4}, {"x": 185.9, "y": -6.9},
      {"x": 188, "y": 4.4}, {"x": 190, "y": 15}, {"x": 191.4, "y": 25},
      {"x": 192, "y": 34.7}, {"x": 192.2, "y": 44.1}, {"x": 192.7, "y": 53.1},
      {"x": 193.8, "y": 61.7}, {"x": 196, "y": 70}, {"x": 200, "y": 77.8},
      {"x": 205.5, "y": 85}, {"x": 211.6, "y": 91.9}, {"x": 217.6, "y": 98.6},
      {"x": 222.7, "y": 105.3}, {"x": 226, "y": 112}, {"x": 227.8, "y": 118.9},
      {"x": 228.7, "y": 125.9}, {"x": 228.6, "y": 132.9}, {"x": 227.6, "y": 139.6},
      {"x": 225.4, "y": 146.1}, {"x": 222, "y": 152}, {"x": 216.7, "y": 156.8},
      {"x": 209.3, "y": 160.3}, {"x": 200.9, "y": 163.5}, {"x": 192.2, "y": 167.3},
      {"x": 184.3, "y": 172.5}, {"x": 178, "y": 180}, {"x": 173.3, "y": 191.2},
      {"x": 169.4, "y": 205.8}, {"x": 166.2, "y": 221.8}, {"x": 163.7, "y": 237.3},
      {"x": 161.7, "y": 250.7}, {"x": 160, "y": 260}, {"x": 420, "y": 260},
      {"x": 420, "y": -260}, {"x": -420, "y": -260}
    ]},
    {"name": "North Bank", "outline": [
      {"x": -420, "y": 178}, {"x": -409.8, "y": 177}, {"x": -395.6, "y": 175.6},
      {"x": -378.7, "y": 173.9}, {"x": -360.5, "y": 172.1}, {"x": -342.1, "y": 170.1},
      {"x": -324.8, "y": 168}, {"x": -310, "y": 166}, {"x": -297.4, "y": 164},
      {"x": -285.8, "y": 162}, {"x": -275, "y": 159.8}, {"x": -264.7, "y": 157.6},
      {"x": -254.8, "y": 155.3}, {"x": -245, "y": 152.7}, {"x": -235, "y": 150},
      {"x": -224.9, "y": 146.9}, {"x": -215, "y": 143.4}, {"x": -205.3, "y": 139.7},
      {"x": -195.7, "y": 136}, {"x": -186.3, "y": 132.4}, {"x": -177, "y": 129},
      {"x": -168, "y": 126}, {"x": -159.3, "y": 123.4}, {"x": -150.8, "y": 121.1},
      {"x": -142.6, "y": 119}, {"x": -134.5, "y": 117.1}, {"x": -126.5, "y": 115.3},
      {"x": -118.3, "y": 113.6}, {"x": -110, "y": 112}, {"x": -101.5, "y": 110.4},
      {"x": -92.9, "y": 108.8}, {"x": -84.2, "y": 107.3}, {"x": -75.5, "y": 106},
      {"x": -66.8, "y": 104.9}, {"x": -58.3, "y": 104.3}, {"x": -50, "y": 104},
      {"x": -41.7, "y": 104.1}, {"x": -33.4, "y": 104.5}, {"x": -25.1, "y": 105.3},
      {"x": -17, "y": 106.3}, {"x": -9.3, "y": 107.8}, {"x": -1.9, "y": 109.7},
      {"x": 5, "y": 112}, {"x": 11.4, "y": 114.8}, {"x": 17.6, "y": 117.9},
      {"x": 23.3, "y": 121.4}, {"x": 28.7, "y": 125.4}, {"x": 33.6, "y": 129.8},
      {"x": 38.1, "y": 134.7}, {"x": 42, "y": 140}, {"x": 45.4, "y": 145.8},
      {"x": 48.3, "y": 152.1}, {"x": 50.8, "y": 158.8}, {"x": 52.7, "y": 166},
      {"x": 54.3, "y": 173.6}, {"x": 55.4, "y": 181.6}, {"x": 56, "y": 190},
      {"x": 55.9, "y": 199.6}, {"x": 55.1, "y": 210.6}, {"x": 53.7, "y": 222.3},
      {"x": 52, "y": 233.8}, {"x": 50.3, "y": 244.5}, {"x": 48.9, "y": 253.5},
      {"x": 48, "y": 260}, {"x": -420, "y": 260}
    ]},
    {"name": "Eel Island", "reflect": 0.1, "outline": [
      {"x": -128, "y": -14}, {"x": -126, "y": -18.6}, {"x": -120.1, "y": -23.1},
      {"x": -111.6, "y": -27.3}, {"x": -101.8, "y": -31}, {"x": -92, "y": -34},
      {"x": -82, "y": -36.3}, {"x": -70.9, "y": -38.1}, {"x": -59, "y": -39.3},
      {"x": -46.9, "y": -39.9}, {"x": -35, "y": -40}, {"x": -22.9, "y": -39.5},
      {"x": -10.4, "y": -38.3}, {"x": 2.1, "y": -36.6}, {"x": 14, "y": -34.5},
      {"x": 25, "y": -32}, {"x": 35.1, "y": -29.1}, {"x": 44.5, "y": -25.7},
      {"x": 53.3, "y": -22}, {"x": 61.1, "y": -18}, {"x": 68, "y": -14},
      {"x": 74.1, "y": -9.9}, {"x": 79.5, "y": -5.7}, {"x": 83.8, "y": -1.3},
      {"x": 86.8, "y": 3.3}, {"x": 88, "y": 8}, {"x": 87.3, "y": 13.4},
      {"x": 84.8, "y": 19.6}, {"x": 81, "y": 25.6}, {"x": 75.9, "y": 30.7},
      {"x": 70, "y": 34}, {"x": 62.9, "y": 35.2}, {"x": 54.4, "y": 34.8},
      {"x": 45, "y": 33.5}, {"x": 35.1, "y": 31.7}, {"x": 25, "y": 30},
      {"x": 14.7, "y": 28.4}, {"x": 3.9, "y": 26.3}, {"x": -7.3, "y": 24.1},
      {"x": -18.6, "y": 22}, {"x": -30, "y": 20}, {"x": -41.7, "y": 18.6},
      {"x": -53.8, "y": 17.5}, {"x": -66, "y": 16.4}, {"x": -77.5, "y": 14.7},
      {"x": -88, "y": 12}, {"x": -98.4, "y": 7.9}, {"x": -108.9, "y": 2.6},
      {"x": -118.3, "y": -3.2}, {"x": -125.2, "y": -8.9}
    ]},
    {"name": "Quay Wall", "reflect": 0.9, "outline": [
      {"x": -60, "y": -133}, {"x": 70, "y": -133}, {"x": 70, "y": -150},
      {"x": -60, "y": -150}
    ]}
  ]
}
