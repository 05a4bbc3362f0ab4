#!/usr/bin/env python3
# Has Chromium print the built program's pages as PDFs and show them at 300%, and checks a black and
# white copy of that by faults.js. A page can look right on the screen, and lose detail as it's printed.
import json
import time
from pathlib import Path

from chromium import PAPERS, Browser, pages_of
from program import make_set, make_single

PATIENCE = 60  # in seconds


def check_page(file, number, pictures_per_page):
    pdf = printer.print_to_pdf(file, "Letter", pages=str(number + 1))
    [pictures] = pages_of(pdf)
    assert pictures
    first = number * pictures_per_page
    _, paper_height = PAPERS["Letter"]
    places = [
        {"picture": first + at, "left": 10 * left, "top": 10 * (paper_height - bottom - height)}
        for at, (left, bottom, _, height) in enumerate(pictures)
    ]

    Path("page.pdf").write_bytes(pdf)
    viewer.open("about:blank")
    viewer.open_file("page.pdf", "#zoom=300&toolbar=0")
    printer.load_checks()

    # The viewer doesn't say when it has finished, so faults only count once the picture stays put.
    seen, deadline = None, time.monotonic() + PATIENCE
    while time.monotonic() < deadline:
        png = viewer.call("Page.captureScreenshot", optimizeForSpeed=True)["data"]
        if png != seen:
            faults = printer.run(f"faultsOfPrintedPage({json.dumps(png)}, {json.dumps(places)})")
            if not faults:
                break
            seen, deadline = png, time.monotonic() + PATIENCE
        time.sleep(0.2)

    assert not faults, "\n".join([f"{file}, page {number + 1}", *faults])


def check_single(options):
    make_single(options)
    check_page("sheet.svg", 0, 1)
    check_page("key.svg", 0, 1)


def check_set(lines):
    make_set(lines)
    for number in range(len(lines)):
        check_page("sheets.html", number, 1)
    for number in range((len(lines) + 1) // 2):
        check_page("keys.html", number, 2)


# These have the smallest fields and the largest, both tips, and keys on both halves of a page.
SETS = [
    ["Ada, easy, 80, 147"],
    ["Ada, easy, 80, 550406732934", "Ben, hard, 80", "Chloe, medium, 30", "Dev, easy, 15"],
]
SINGLES = [
    "--seed 5 --fields 80 --level hard",
    "--seed 1 --fields 30 --level medium",
    "--seed 1 --fields 15 --level easy",
]

with Browser("printer") as printer, Browser("viewer") as viewer:
    screen = {"width": 2600, "height": 3300, "deviceScaleFactor": 1, "mobile": False}
    viewer.call("Emulation.setDeviceMetricsOverride", **screen)
    for lines in SETS:
        check_set(lines)
    for options in SINGLES:
        check_single(options)
