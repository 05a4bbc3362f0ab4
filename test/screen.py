#!/usr/bin/env python3
# Has Chromium draw the built program's pages on the screen, and checks them by faults.js. The tests in
# src/ only read the SVG, so they can't see what a hatching looks like, or how wide words really are.
import base64
import re
from pathlib import Path

from chromium import Browser
from program import make_set, make_single


def read(file):
    return Path(file).read_text(encoding="utf-8")


# A picture is shown both as elements, to be measured, and as an image, whose pixels can be read.
def shown(title, svg, height):
    image = f"<img src='data:image/svg+xml;base64,{base64.b64encode(svg.encode()).decode()}'>"
    return f"<div title='{title}' data-height='{height}'>{svg}{image}</div>"


def pictures_of_single(options):
    make_single(options)
    return [shown(f"{file} of {options}", read(file), 2500) for file in ["sheet.svg", "key.svg"]]


def pictures_of_document(file, height):
    pictures = re.findall("<svg.*?</svg>", read(file), re.DOTALL)
    return [shown(f"picture {at + 1} of {file}", svg, height) for at, svg in enumerate(pictures)]


def style_of(file):
    return re.search("<style>.*?</style>", read(file), re.DOTALL)[0]


# The longest key explains six pairs.
def options_of_longest_key():
    for seed in range(5, 51):
        options = f"-s {seed} -n 80 -l hard"
        make_single(options)
        if read("key.svg").count(">For ") == 6:
            return options
    raise AssertionError("no hard puzzle has six pairs")


CHILDREN = [
    # These are the widest names, of the letters that keep their shape and of those that don't.
    *(f"{letter * 40}, hard, 80" for letter in "WŒǄ李🐑﷽"),
    "Zoë <Zo> O'Neil & Co, easy, 15",
    "Ễ Åsa Jöngy",
    "محمد علي",
    # This key has the longest farm name, beside options with the longest seed.
    "Ben, medium, 30, 18446744073709550475",
]

with Browser("screen") as browser:
    pictures = []
    for options in [options_of_longest_key(), "-s 1 -n 30 -l medium", "-s 1 -n 15 -l easy"]:
        pictures += pictures_of_single(options)

    assert "Ben: Gooseberry Meadow Farm" in make_set(CHILDREN)
    pictures += pictures_of_document("sheets.html", 2500) + pictures_of_document("keys.html", 1250)

    # They're all drawn under the documents' own styles.
    head = ['<!doctype html><meta charset="utf-8">', style_of("sheets.html"), style_of("keys.html")]
    Path("pictures.html").write_text("\n".join(head + pictures), encoding="utf-8")
    browser.open_file("pictures.html")
    browser.load_checks()
    assert browser.run("document.querySelectorAll('div').length") == 26
    faults = browser.run("faultsOnScreen()")
    assert not faults, "\n".join([f"there are {len(faults)} faults", *faults[:40]])
