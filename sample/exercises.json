[
  {"name": "square", "answer": "repeat 4 [forward 4 left 90]"},
  {"name": "house", "may_shift": true,
   "answer": "repeat 4 [forward 4 left 90] left 90 forward 4 right 45 forward 2 right 90 forward 2"},
  {"name": "flag", "may_shift": true, "turns": [90, 180, 270],
   "answer": "left 90 forward 6 right 135 forward 3 right 135 forward 3"}
]
