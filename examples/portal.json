{
  "joints": [
    {"name": "A", "x": 0, "y": 0},
    {"name": "B", "x": 0, "y": 4},
    {"name": "C", "x": 6, "y": 4},
    {"name": "D", "x": 6, "y": 0}
  ],
  "members": [
    {"name": "left", "start": "A", "end": "B", "ea": 1.6e6, "ei": 2.3e4},
    {"name": "beam", "start": "B", "end": "C", "ea": 1.8e6, "ei": 4.8e4, "hinges": "end"},
    {"name": "right", "start": "D", "end": "C", "ea": 1.6e6, "ei": 2.3e4}
  ],
  "supports": [
    {"joint": "A", "holds": ["x", "y"]},
    {"joint": "D", "holds": ["x", "y", "rotation"]}
  ],
  "cases": [
    {
      "name": "snow",
      "distributed_loads": [{"member": "beam", "wy": -10}],
      "point_loads": [{"member": "beam", "at": 2, "fy": -15}]
    },
    {"name": "wind", "joint_loads": [{"joint": "B", "fx": 8}]},
    {"name": "sinking", "settlements": [{"joint": "D", "direction": "y", "amount": -0.01}]}
  ],
  "combinations": [
    {"name": "storm", "factors": {"snow": 1.5, "wind": 0.9, "sinking": 1}}
  ]
}
