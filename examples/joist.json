{
  "joints": [{"name": "A", "x": 0, "y": 0}, {"name": "B", "x": 6, "y": 0}],
  "members": [{"name": "AB", "start": "A", "end": "B", "ea": 1e6, "ei": 1e4, "hinges": "both"}],
  "supports": [{"joint": "A", "holds": ["x", "y"]}, {"joint": "B", "holds": ["y"]}],
  "cases": [
    {"name": "live", "distributed_loads": [{"member": "AB", "wy": -10}]},
    {"name": "sink", "settlements": [{"joint": "B", "direction": "y", "amount": -0.05}]}
  ],
  "combinations": [{"name": "both", "factors": {"live": 1, "sink": 1}}],
  "spans": [
    {"name": "floor", "start": "A", "members": ["AB"], "limit": 360, "under": ["sink", "both", "live"]}
  ]
}
