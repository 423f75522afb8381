{
  "antenna_height_m": 24,
  "min_elevation": 5,
  "obstructions": [
    {"name": "funnel", "from": 160, "to": 200, "top": 40},
    {"name": "mast", "from": 356, "to": 4, "top": 55}
  ]
}
