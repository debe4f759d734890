#!/usr/bin/env python3
"""On a phone, trailing sentences pass behind the caption and the inventory.

A page test can read only a canvas, and these are text that lies over one. So this takes pictures,
and looks for the orange wool that runs along every trailing sentence.

Run it from the project's top. It isn't in test/, whose scripts don't get the settings that Chromium
may need.
"""
import re
import struct
import subprocess
import zlib

PIXEL_RATIO = 2

STEPS = """tab = open_on_phone(); tab.resize(390, 844, pixel_ratio: {ratio}.0); wait(200ms);
tab.click("{figure}"); tab.click("Show me how to pull"); wait(20s); tab.screenshot("phone_caption");
tab.bounding_boxes(css(".caption p, .inventory div"))"""


def read_png(path):
    """Returns the rows of pixels, each a list of (red, green, blue)."""
    data, at, packed = open(path, "rb").read(), 8, b""
    width, height, _, color_type = struct.unpack(">IIBB", data[16:26])
    while at < len(data):
        size, kind = struct.unpack(">I4s", data[at : at + 8])
        if kind == b"IDAT":
            packed += data[at + 8 : at + 8 + size]
        at += size + 12

    step = {2: 3, 6: 4}[color_type]
    raw, stride = zlib.decompress(packed), width * step + 1
    rows, above = [], bytearray(stride + step)
    for start in range(0, height * stride, stride):
        method, row = raw[start], bytearray(step) + raw[start + 1 : start + stride]
        for i in range(step, len(row)):
            left, up, corner = row[i - step], above[i], above[i - step]
            if method == 4:
                guess = min(left, up, corner, key=lambda it: abs(left + up - corner - it))
            else:
                guess = (0, left, up, (left + up) // 2)[method]
            row[i] = (row[i] + guess) % 256
        rows.append([row[i : i + 3] for i in range(step, len(row), step)])
        above = row
    return rows


def count_wool(pixels):
    return sum(red > 230 and green < 160 and blue < 110 for red, green, blue in pixels)


for figure in ["4 The Moon", "8 Twins"]:
    steps = STEPS.format(ratio=PIXEL_RATIO, figure=figure).replace("\n", " ")
    command = ["stet", "eval", "site/src/app.stet", "--for", "5m", steps]
    answer = subprocess.run(command, check=True, stdout=subprocess.PIPE, text=True).stdout
    boxes = re.findall(r"BoundingBox \{ x: (\S+), y: (\S+), width: (\S+), height: (\S+) \}", answer)
    assert len(boxes) == 4, answer

    rows = read_png("tmp/screenshots/phone_caption.png")
    for box in boxes:
        x, y, width, height = (round(float(it) * PIXEL_RATIO) for it in box)
        wool = sum(count_wool(row[x : x + width]) for row in rows[y : y + height])
        assert wool == 0, f"Figure {figure}: {wool} pixels of wool cross the text at {box}"

    # The test means nothing unless sentences are on their way up from the prose below.
    below = max(round((float(y) + float(height) + 35) * PIXEL_RATIO) for _, y, _, height in boxes)
    assert count_wool(rows[below]) > 0, f"Figure {figure}: no sentence is trailing"
