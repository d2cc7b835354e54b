{"ovens": [
  [4711, {
    "study": {
      "finished": [
        {"moves": ["load_left", "load_left", "load_left", "load_right", "lever", "pull"], "is_bakers": false},
        {"moves": ["load_right", "load_right", "lever", "pull"], "is_bakers": false}
      ],
      "current": {"moves": ["load_right", "load_right", "load_right", "load_right"], "is_bakers": true},
      "draft": {
        "mechanism": "left_trapdoor",
        "left": {"kind": "turntable", "capacity": 2},
        "middle": {"kind": "turntable", "capacity": 2},
        "right": {"kind": "rack", "capacity": 4}
      },
      "is_matched": false,
      "had_help": true
    },
    "delivery": {"attempts": [], "had_hint": false, "was_just_undone": false},
    "has_delivered": false,
    "has_made_par": false
  }],
  [999999999, {
    "study": {
      "finished": [],
      "current": {"moves": [], "is_bakers": false},
      "draft": {
        "mechanism": "right_trapdoor",
        "left": {"kind": "chute", "capacity": 3},
        "middle": {"kind": "rack", "capacity": 3},
        "right": {"kind": "chute", "capacity": 3}
      },
      "is_matched": true,
      "had_help": false
    },
    "delivery": {
      "attempts": ["pull", "load_left", "lever", "lever", "load_right", "load_left", "load_right", "load_left", "pull"],
      "had_hint": false,
      "was_just_undone": false
    },
    "has_delivered": false,
    "has_made_par": false
  }]
]}
