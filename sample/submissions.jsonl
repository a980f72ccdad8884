{"pupil": "Ada", "exercise": "square", "moves": "repeat 4 [forward 4 left 90]"}
{"pupil": "Ben", "exercise": "square", "moves": "left 90 repeat 6 [forward 2 forward 2 right 90]"}
{"pupil": "Chloé", "exercise": "square", "moves": "forward 5 back 1 repeat 2 [left 90 forward 4] left 90 forward 2"}
{"pupil": "Dev", "exercise": "house", "moves": "left 45 forward 2 right 90 forward 2 right 45 repeat 4 [forward 4 right 90]"}
{"pupil": "Ema", "exercise": "house", "moves": "repeat 4 [forward 4 right 90] left 45 forward 3 right 90 forward 1"}
{"pupil": "Finn", "exercise": "flag", "moves": "forward 6 right 135 forward 3 right 135 forward 3"}
{"pupil": "Gus", "exercise": "flag", "moves": "forward 6 left 135 forward 3 left 135 forward 3"}
{"pupil": "Hana", "exercise": "flag", "moves": "left 90 fowrard 6"}
