#!/usr/bin/env python3
# Draws the example that has land, which may take ten times the work that it does without any.
import json, os, pathlib, subprocess

example = json.loads((pathlib.Path(__file__).parent.parent / "examples" / "banks.json").read_text())
assert 180 <= sum(len(piece["outline"]) for piece in example["land"]) <= 220

# Returns the processor's seconds, which other scripts that are running hardly change.
def draw(land):
    pathlib.Path("scene.json").write_text(json.dumps({**example, "land": land}))
    before = os.times().children_user
    run = subprocess.run([os.environ["PROGRAM"], "scene.json", "-o", "out.ppm", "--width", "900", "--height", "600"],
                         check=True, capture_output=True, text=True)
    return os.times().children_user - before, run.stdout, pathlib.Path("out.ppm").read_bytes()

open_seconds, *open_water = draw([])
seconds, *drawn = draw(example["land"])
assert seconds <= 10 * open_seconds, (seconds, open_seconds)
assert drawn[0] != open_water[0] and drawn[1] != open_water[1]
assert list(draw(example["land"][::-1])[1:]) == drawn

# Eel Island is at the edge of a shadow, where shelter mustn't add.
report = subprocess.run([os.environ["PROGRAM"], "scene.json"], check=True, capture_output=True, text=True).stdout
assert "Eel Island: rocked most by Delta Belle\n  0.362 m" in report, report
