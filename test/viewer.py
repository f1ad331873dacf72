#!/usr/bin/env python3
# Opens the built program's sheets in librsvg, with its default limits, and checks that they show
# the bare picture's pixels with no seam.
import base64, ctypes, json, os, random, struct, subprocess, sys, zlib

try:
    rsvg = ctypes.CDLL("librsvg-2.so.2")
except OSError:
    with open(os.environ["SKIP_FILE"], "w") as file:
        file.write("librsvg isn't installed")
    sys.exit(0)

class Handle(ctypes.c_void_p):
    pass

class Error(ctypes.Structure):
    _fields_ = [("domain", ctypes.c_uint32), ("code", ctypes.c_int), ("message", ctypes.c_char_p)]

cairo = ctypes.CDLL("libcairo.so.2")
for function in [rsvg.rsvg_handle_new_from_file, cairo.cairo_image_surface_create, cairo.cairo_create,
                 cairo.cairo_image_surface_get_data]:
    function.restype = Handle

def load(name):
    error = ctypes.POINTER(Error)()
    sheet = rsvg.rsvg_handle_new_from_file(name.encode(), ctypes.byref(error))
    assert sheet, error.contents.message[:200]
    return sheet

def draw(scene, out, width, height, *options):
    with open("scene.json", "w") as file:
        json.dump(scene, file)
    command = [os.environ["PROGRAM"], "scene.json", "-o", out, "--width", str(width), "--height", str(height)]
    return subprocess.run([*command, *options], check=True, capture_output=True, text=True).stdout

belle = {"name": "Belle", "length": 30, "course": [{"time": 0, "x": 0, "y": 0}, {"time": 60, "x": 300, "y": 0}]}
river = {"sun": {"azimuth": 305}, "boats": [belle], "moorings": [{"name": "Dock", "x": 20, "y": -12}],
         "view": {"x": 0, "y": 0, "width": 1000}}
report = draw(river, "print.svg", 1950, 1300, "--at", "3", "--until", "40")
assert report.endswith("Dock: rocked most by Belle\n  0.353 m  Belle, highest at 13.1 s\n"), report
rsvg.g_object_unref(load("print.svg"))

# Returns the blue, green, red and alpha of each pixel at the top left of a sheet that's zoomed.
def render(sheet, zoom, width, height):
    size = (ctypes.c_int * 6)()
    rsvg.rsvg_handle_get_dimensions(sheet, size)
    surface = cairo.cairo_image_surface_create(0, width, height)
    context = cairo.cairo_create(surface)
    viewport = (ctypes.c_double * 4)(0, 0, size[0] * zoom, size[1] * zoom)
    assert rsvg.rsvg_handle_render_document(sheet, context, viewport, None)
    cairo.cairo_surface_flush(surface)
    pixels = ctypes.string_at(cairo.cairo_image_surface_get_data(surface), 4 * width * height)
    cairo.cairo_destroy(context)
    cairo.cairo_surface_destroy(surface)
    return pixels

# Slanting slivers of land make every row differ from the next. Names are out of view.
def slivers(width, height):
    reach = 500 * height / width + 50
    land = [{"name": f"Spit {n}", "outline": [{"x": x, "y": -reach}, {"x": x + 9, "y": -reach}, {"x": x + 300, "y": reach}]}
            for n, x in enumerate(range(-800, 500, 100))]
    return {"sun": {"azimuth": 305}, "boats": [], "land": land, "moorings": [{"name": "Dock", "x": 9000, "y": 0}],
            "view": {"x": 0, "y": 0, "width": 1000}}

# Returns the sheet without the scale that's written over its picture, and the PPM's pixels.
def bare_pair(width, height):
    for out in ["out.svg", "out.ppm"]:
        draw(slivers(width, height), out, width, height)
    rsvg.g_object_unref(load("out.svg"))
    with open("out.svg", "rb") as sheet, open("bare.svg", "wb") as bare, open("out.ppm", "rb") as ppm:
        bare.write(sheet.read().replace(b"<g stroke=", b'<g display="none" stroke='))
        pixels = ppm.read()[-3 * width * height:]
    return load("bare.svg"), pixels

chance = random.Random(1)
sizes = [(7016, 4961), (16384, 500), (300, 16384), (333, 222)]
sizes += [(chance.randint(1000, 3000), chance.randint(1000, 3000)) for _ in range(4)]
for width, height in sizes:
    sheet, pixels = bare_pair(width, height)
    shown = render(sheet, 1, width, height)
    for channel in range(3):
        assert shown[2 - channel::4] == pixels[channel::3], (width, height)

    # Nothing shows through, down to the chart's top.
    for zoom in [0.23, 0.051, 0.011]:
        alpha = render(sheet, zoom, int(width * zoom), int((height + width / 20) * zoom))[3::4]
        assert set(alpha) == {255}, (width, height, zoom)
    rsvg.g_object_unref(sheet)

# Zoomed in or out, a sheet looks like one that has the whole picture in one piece.
def chunk(kind, contents):
    return struct.pack(">I", len(contents)) + kind + contents + struct.pack(">I", zlib.crc32(kind + contents))

width, height = 3000, 2000
sheet, pixels = bare_pair(width, height)
rows = b"".join(b"\0" + pixels[3 * width * row:3 * width * (row + 1)] for row in range(height))
png = (b"\x89PNG\r\n\x1a\n" + chunk(b"IHDR", struct.pack(">IIBBBBB", width, height, 8, 2, 0, 0, 0))
       + chunk(b"IDAT", zlib.compress(rows)) + chunk(b"IEND", b""))
with open("whole.svg", "w") as file:
    file.write(f'<svg xmlns="http://www.w3.org/2000/svg" width="{width}" height="{height}" viewBox="0 0 {width} {height}">'
               f'<image width="{width}" height="{height}" href="data:image/png;base64,{base64.b64encode(png).decode()}"/></svg>')
whole = load("whole.svg")
for zoom in [0.13, 0.37, 0.9, 1.3, 7.7]:
    window = (zoom, 300, int(height * zoom) - 1)
    worst = max(abs(a - b) for a, b in zip(render(sheet, *window), render(whole, *window)))
    assert worst <= 4, (zoom, worst)
