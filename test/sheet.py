#!/usr/bin/env python3
# Reads the built program's SVG with Python's own XML and zlib readers, and checks that it holds the
# same pixels as the PPM.
import base64, json, os, struct, subprocess, zlib
import xml.etree.ElementTree as xml

name = "Tom & <Jérry's> \"tug\""
course = [{"time": 0, "x": 0, "y": 0}, {"time": 30, "x": 140, "y": 20}]
with open("scene.json", "w") as file:
    json.dump({"sun": {"azimuth": 200},
               "boats": [{"name": name, "length": 25, "course": course}],
               "moorings": [{"name": "Dock", "x": 30, "y": 20}]}, file)

for out in ["out.svg", "out.ppm"]:
    subprocess.run([os.environ["PROGRAM"], "scene.json", "-o", out, "--width", "300", "--height", "200"],
                   check=True, stdout=subprocess.DEVNULL)

sheet = xml.parse("out.svg").getroot()
assert name in [text.text for text in sheet.findall(".//{*}text")]

png = base64.b64decode(sheet.find("{*}image").get("href").removeprefix("data:image/png;base64,"))
assert png[:8] == b"\x89PNG\r\n\x1a\n"
chunks, at = {}, 8
while at < len(png):
    end = at + 8 + int.from_bytes(png[at:at + 4], "big")
    assert zlib.crc32(png[at + 4:end]) == int.from_bytes(png[end:end + 4], "big")
    chunks[png[at + 4:at + 8]] = png[at + 8:end]
    at = end + 4

assert list(chunks) == [b"IHDR", b"IDAT", b"IEND"]
assert struct.unpack(">IIBBBBB", chunks[b"IHDR"]) == (300, 200, 8, 2, 0, 0, 0)
with open("out.ppm", "rb") as file:
    pixels = file.read().removeprefix(b"P6\n300 200\n255\n")
rows = [b"\0" + pixels[row * 900:(row + 1) * 900] for row in range(200)]
assert zlib.decompress(chunks[b"IDAT"]) == b"".join(rows)
