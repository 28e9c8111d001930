{
  "joints": [
    {"name": "A", "x": 0, "y": 0},
    {"name": "B", "x": 0, "y": 4},
    {"name": "C", "x": 6, "y": 4},
    {"name": "D", "x": 6, "y": 0}
  ],
  "members": [
    {"name": "left", "start": "A", "end": "B", "ea": 1.6e6, "ei": 2.3e4},
    {"name": "beam", "start": "B", "end": "C", "ea": 1.8e6, "hinges": "both"},
    {"name": "right", "start": "D", "end": "C", "ea": 1.6e6, "ei": 2.3e4}
  ],
  "supports": [
    {"joint": "A", "holds": ["x", "y"]},
    {"joint": "D", "holds": ["x", "y"]}
  ],
  "cases": [{"name": "snow", "distributed_loads": [{"member": "beam", "wy": -10}]}]
}
