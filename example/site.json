{
  "architects": ["ada"],
  "officers": ["otto"],
  "limits": {"height": 1000, "floor_area": 3000000, "distance": 400},
  "storey_height": 300,
  "ground": {"height": -100, "east_slope": 0, "north_slope": 100},
  "boundary": [
    {"x": 0, "y": 0},
    {"x": 3000, "y": 0, "neighbor": "meier"},
    {"x": 3400, "y": 2000, "neighbor": "rossi"},
    {"x": 0, "y": 2000, "neighbor": "keller"}
  ],
  "neighbors": [
    {"name": "keller", "plot": [{"x": -2000, "y": 0}, {"x": 0, "y": 0}, {"x": 0, "y": 2000}, {"x": -2000, "y": 2000}]},
    {"name": "meier", "plot": [{"x": 3000, "y": 0}, {"x": 5500, "y": 0}, {"x": 5500, "y": 2000}, {"x": 3400, "y": 2000}]},
    {"name": "rossi", "plot": [{"x": -2000, "y": 2000}, {"x": 5500, "y": 2000}, {"x": 5500, "y": 4500}, {"x": -2000, "y": 4500}]}
  ],
  "suns": [
    {"name": "morning", "azimuth": 110, "elevation": 20},
    {"name": "winter-noon", "azimuth": 180, "elevation": 19.5}
  ]
}
