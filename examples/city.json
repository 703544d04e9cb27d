{
  "rounds": 4,
  "offices": [
    {"name": "library", "comments": ["More benches in the park", "Later buses"]},
    {"name": "harbor", "comments": ["Mend the pier"]},
    {"name": "market", "comments": ["Free parking"], "tactic": "double_cross"},
    {"name": "station", "comments": ["A new tram line"], "tactic": "last_moment"},
    {"name": "depot", "comments": ["Close the library"], "tactic": "frame"}
  ],
  "observers": ["clerk"]
}
