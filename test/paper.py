#!/usr/bin/env python3
# Has Chromium print the largest set on A4 and Letter, and measures each picture in the PDF. It
# also weighs the print jobs, of those and of single pages.
import re

from chromium import MM_PER_POINT, PAPERS, Browser, pages_of
from program import make_set, make_single


# What a browser can't put in a PDF as lines and letters, it prints as an image. That's large, and may
# have only 72 dots to the inch.
def check_job(pdf, most_bytes):
    images = len(re.findall(rb"/Subtype ?/Image", pdf))
    assert images == 0, f"it has {images} images"
    assert len(pdf) < most_bytes


def check_document(document, picture_height, pictures_per_page):
    for paper, (paper_width, paper_height) in PAPERS.items():
        pdf = printer.print_to_pdf(document, paper)
        print(f"{document} on {paper} takes {len(pdf):,} bytes")
        width, height = re.search(rb"/MediaBox \[0 0 (\S+) (\S+)\]", pdf).groups()
        assert abs(float(width) * MM_PER_POINT - paper_width) < 0.5
        assert abs(float(height) * MM_PER_POINT - paper_height) < 0.5

        pages = list(pages_of(pdf))
        assert [len(page) for page in pages] == pictures_per_page, pages
        for left, bottom, width, height in sum(pages, []):
            assert abs(width - 190) < 0.1 and abs(height - picture_height) < 0.1, (width, height)
            # Most printers can't reach the outer 6 mm.
            assert 6 < left < paper_width - width - 6, left
            assert 6 < bottom < paper_height - height - 6, bottom

        check_job(pdf, 30_000_000)


def check_single(options):
    make_single(options)
    for page in ["sheet.svg", "key.svg"]:
        pdf = printer.print_to_pdf(page)
        print(f"{page} of {options} takes {len(pdf):,} bytes")
        check_job(pdf, 2_000_000)


LARGEST_LINE = "W" * 40 + ", hard, 80"

with Browser("printer") as printer:
    for fields, level in [(15, "easy"), (30, "hard"), (80, "medium")]:
        check_single(f"--seed 1 --fields {fields} --level {level}")
    make_set([LARGEST_LINE] * 40)
    check_document("sheets.html", 250, [1] * 40)
    check_document("keys.html", 125, [2] * 20)
    make_set([LARGEST_LINE] * 3)
    check_document("keys.html", 125, [2, 1])
