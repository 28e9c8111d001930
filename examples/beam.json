{
  "joints": [{"name": "A", "x": 0, "y": 0}, {"name": "B", "x": 6, "y": 0}],
  "members": [{"name": "AB", "start": "A", "end": "B", "ea": 2000, "ei": 500, "hinges": "end"}],
  "supports": [{"joint": "A", "holds": ["x", "y"]}, {"joint": "B", "holds": ["y"]}],
  "cases": [{"name": "snow", "distributed_loads": [{"member": "AB", "wy": -2}]}]
}
