#!/usr/bin/env python3
# Opens the built program's sheets in librsvg, with its default limits.
import ctypes, json, os, subprocess, sys

try:
    rsvg = ctypes.CDLL("librsvg-2.so.2")
except OSError:
    with open(os.environ["SKIP_FILE"], "w") as file:
        file.write("librsvg isn't installed")
    sys.exit(0)

class Handle(ctypes.c_void_p):
    pass

class Error(ctypes.Structure):
    _fields_ = [("domain", ctypes.c_uint32), ("code", ctypes.c_int), ("message", ctypes.c_char_p)]

rsvg.rsvg_handle_new_from_file.restype = Handle

def load(name):
    error = ctypes.POINTER(Error)()
    sheet = rsvg.rsvg_handle_new_from_file(name.encode(), ctypes.byref(error))
    assert sheet, error.contents.message[:200]
    return sheet

def draw(scene, out, width, height, *options):
    with open("scene.json", "w") as file:
        json.dump(scene, file)
    command = [os.environ["PROGRAM"], "scene.json", "-o", out, "--width", str(width), "--height", str(height)]
    return subprocess.run([*command, *options], check=True, capture_output=True, text=True).stdout

belle = {"name": "Belle", "length": 30, "course": [{"time": 0, "x": 0, "y": 0}, {"time": 60, "x": 300, "y": 0}]}
river = {"sun": {"azimuth": 305}, "boats": [belle], "moorings": [{"name": "Dock", "x": 20, "y": -12}],
         "view": {"x": 0, "y": 0, "width": 1000}}
report = draw(river, "print.svg", 1950, 1300, "--at", "3", "--until", "40")
assert report.endswith("Dock: rocked most by Belle\n  0.353 m  Belle, highest at 13.1 s\n"), report
rsvg.g_object_unref(load("print.svg"))
