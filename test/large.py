#!/usr/bin/env python3
# Runs the built program on a busy river, on about the longest course it takes, and on a longer one.
import json, math, os, subprocess

def run(boats, moorings, *options):
    with open("scene.json", "w") as file:
        json.dump({"sun": {"azimuth": 120}, "boats": boats, "moorings": moorings}, file)
    return subprocess.run([os.environ["PROGRAM"], "scene.json", *options], capture_output=True, text=True)

def picture():
    with open("out.ppm", "rb") as file:
        return file.read()

def circling(days):
    course = [{"time": t, "x": 300 * math.cos(t / 60), "y": 300 * math.sin(t / 60)}
              for t in range(0, days * 86400, 30)]
    return [{"name": "Ferry", "length": 30, "course": course}]

# Twelve boats weave across each other's wakes for ten minutes.
fleet = [{"name": f"Boat {n}", "length": 10 + 3 * n,
          "course": [{"time": t, "x": 4.5 * t - 20 * n, "y": 12 * n + 40 * math.sin(t / 50 + n)}
                     for t in range(0, 601, 20)]}
         for n in range(12)]
bank = [{"name": f"Berth {n}", "x": 100 * n, "y": -60} for n in range(20)]
size = ["-o", "out.ppm", "--width", "600", "--height", "400"]
forward = run(fleet, bank, *size)
assert forward.returncode == 0 and forward.stdout.count("rocked most by") == 20, forward
first_picture = picture()
assert run(fleet[::-1], bank, *size).stdout == forward.stdout
assert picture() == first_picture

# Running on leaves the picture as it was, and reports as a later moment does.
assert run(fleet, bank, *size, "--until", "700").stdout == run(fleet, bank, "--at", "700").stdout
assert picture() == first_picture

dock = [{"name": "Dock", "x": 330, "y": 0}]
longest = run(circling(10), dock)
assert longest.returncode == 0 and "Dock: rocked most by Ferry" in longest.stdout, longest
too_long = run(circling(11), dock)
assert (too_long.returncode, too_long.stdout) == (2, ""), too_long
assert "the course of Ferry is too long" in too_long.stderr
too_long_later = run(circling(11), dock, "--at", "60", "--until", "1e10")
assert (too_long_later.returncode, too_long_later.stderr) == (2, too_long.stderr), too_long_later

# A slow boat's extra trains don't count toward the limit. This one sheds 12 million in all.
creeping = [{"name": "Barge", "length": 30,
             "course": [{"time": 0, "x": 0, "y": 0}, {"time": 15 * 86400, "x": 600000, "y": 0}]}]
slowest = run(creeping, [{"name": "Dock", "x": 330, "y": 0}])
assert slowest.returncode == 0 and "Dock: rocked most by Barge" in slowest.stdout, slowest
