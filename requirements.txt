# files: legacy/pen_checker.py
