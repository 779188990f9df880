#!/usr/bin/env python3
"""Provides the port Screenshots of site/src/scenery.tests, since a Stet test can't read a file."""
import functools
import json
import struct
import sys
import zlib


def paeth(left, above, corner):
    guess = left + above - corner
    return min((left, above, corner), key=lambda value: abs(guess - value))


PREDICTORS = [
    lambda left, above, corner: 0,
    lambda left, above, corner: left,
    lambda left, above, corner: above,
    lambda left, above, corner: (left + above) // 2,
    paeth,
]


@functools.cache
def read_png(name):
    """Returns a screenshot's rows of bytes, and how many bytes each pixel has."""
    with open(f"tmp/screenshots/{name}.png", "rb") as file:
        png = file.read()
    width, height, depth, color_type, _, _, interlace = struct.unpack_from(">IIBBBBB", png, 16)
    assert (depth, interlace) == (8, 0)
    channels = {2: 3, 6: 4}[color_type]

    packed, at = b"", 8
    while at < len(png):
        size, kind = struct.unpack_from(">I4s", png, at)
        if kind == b"IDAT":
            packed += png[at + 8 : at + 8 + size]
        at += size + 12

    # Each row is padded with a black pixel on its left, for the predictors.
    data, stride = zlib.decompress(packed), width * channels + 1
    rows, above = [], bytes((width + 1) * channels)
    for start in range(0, height * stride, stride):
        predict, row = PREDICTORS[data[start]], bytearray(channels)
        for i, byte in enumerate(data[start + 1 : start + stride]):
            row.append((byte + predict(row[i], above[i + channels], above[i])) & 255)
        rows.append(row[channels:])
        above = row
    return rows, channels


def brightness(name, left, top, right, bottom):
    rows, channels = read_png(name)
    assert 0 <= left < right <= len(rows[0]) // channels and 0 <= top < bottom <= len(rows)

    def at(x, y):
        red, green, blue = rows[y][x * channels : x * channels + 3]
        return (299 * red + 587 * green + 114 * blue) // 1000

    return [[at(x, y) for x in range(left, right)] for y in range(top, bottom)]


for line in sys.stdin:
    call = json.loads(line)
    try:
        reply = {"ok": read_png.cache_clear() if "reset" in call else brightness(*call["args"])}
    except Exception as error:
        reply = {"stop": f"can't read {call['args']}: {error!r}"}
    print(json.dumps(reply), flush=True)
