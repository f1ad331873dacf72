#!/usr/bin/env python3
# Links the output's name to the scene while the built program is drawing, which mustn't lose it.
import json, os, signal, subprocess, time

course = [{"time": 0, "x": 0, "y": 0}, {"time": 100, "x": 500, "y": 0}]
scene = json.dumps({"sun": {"azimuth": 90}, "boats": [{"name": "Belle", "length": 30, "course": course}]})

def cpu_seconds(process):
    with open(f"/proc/{process.pid}/stat") as file:
        fields = file.read().rpartition(")")[2].split()
    return (int(fields[11]) + int(fields[12])) / os.sysconf("SC_CLK_TCK")

for out in ["out.ppm", "out.svg"]:
    with open("scene.json", "w") as file:
        file.write(scene)
    run = subprocess.Popen([os.environ["PROGRAM"], "scene.json", "-o", out],
                           stdout=subprocess.PIPE, stderr=subprocess.PIPE, text=True)

    # Only the drawing takes this much work, and it takes many times more.
    while cpu_seconds(run) < 0.2:
        assert run.poll() is None, "it finished before the link could be made"
        time.sleep(0.002)
    run.send_signal(signal.SIGSTOP)
    try:
        os.symlink("scene.json", out)
    finally:
        run.send_signal(signal.SIGCONT)

    printed = run.communicate()
    with open("scene.json", "rb") as file:
        assert file.read() == scene.encode(), "the scene was overwritten"
    assert (run.returncode, printed) == (2, ("", "wakes: --out would overwrite the scene\n")), printed
