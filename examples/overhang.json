{
  "joints": [
    {"name": "A", "x": 0, "y": 0}, {"name": "B", "x": 6, "y": 0}, {"name": "C", "x": 8, "y": 0}
  ],
  "members": [
    {"name": "AB", "start": "A", "end": "B", "ea": 1e6, "ei": 1e4},
    {"name": "BC", "start": "B", "end": "C", "ea": 1e6, "ei": 1e4}
  ],
  "supports": [{"joint": "A", "holds": ["x", "y"]}, {"joint": "B", "holds": ["y"]}],
  "cases": [
    {"name": "dead", "distributed_loads": [{"member": "AB", "wy": -4}]},
    {"name": "live", "distributed_loads": [{"member": "AB", "wy": -5}]},
    {"name": "hoist", "joint_loads": [{"joint": "C", "fy": -6}]}
  ],
  "combinations": [
    {"name": "service", "factors": {"dead": 1, "live": 1}},
    {"name": "ULS 1", "factors": {"dead": 1.35, "live": 1.5}}
  ],
  "spans": [
    {"name": "floor", "start": "A", "members": ["AB"], "limit": 360, "under": ["dead", "live", "service"]},
    {"name": "tip", "start": "B", "members": ["BC"], "limit": 125, "under": ["hoist"], "cantilever": true}
  ]
}
