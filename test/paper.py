#!/usr/bin/env python3
# Has Chromium print the largest set on A4 and Letter, and measures each picture in the PDF. It
# also weighs the print jobs, of those and of single pages.
import os
import re
import subprocess
from pathlib import Path

from chromium import MM_PER_POINT, command, pages_of

PAPERS = {"A4": (210, 297), "Letter": (215.9, 279.4)}

browser = command("profile")


def print_to_pdf(file):
    Path("out.pdf").unlink(missing_ok=True)
    files = ["--print-to-pdf=out.pdf", Path(file).resolve().as_uri()]
    subprocess.run([*browser, *files], check=True, timeout=120, capture_output=True)
    return Path("out.pdf").read_bytes()


def print_on(paper, document):
    # The command line has no option for the paper, so a copy of the document asks for it.
    html = Path(document).read_bytes()
    sized = html.replace(b"<style>", b"<style>@page { size: %s }" % paper.encode())
    Path("sized.html").write_bytes(sized)
    return print_to_pdf("sized.html")


# What a browser can't put in a PDF as lines and letters, it prints as an image. That's large, and may
# have only 72 dots to the inch.
def check_job(pdf, most_bytes):
    images = len(re.findall(rb"/Subtype ?/Image", pdf))
    assert images == 0, f"it has {images} images"
    assert len(pdf) < most_bytes


def check(document, picture_height, pictures_per_page):
    for paper, (paper_width, paper_height) in PAPERS.items():
        pdf = print_on(paper, document)
        print(f"{document} on {paper} takes {len(pdf):,} bytes")
        width, height = re.search(rb"/MediaBox \[0 0 (\S+) (\S+)\]", pdf).groups()
        assert abs(float(width) * MM_PER_POINT - paper_width) < 0.5
        assert abs(float(height) * MM_PER_POINT - paper_height) < 0.5

        pages = list(pages_of(pdf))
        assert [len(page) for page in pages] == pictures_per_page, pages
        for left, bottom, width, height in sum(pages, []):
            assert abs(width - 190) < 0.1 and abs(height - picture_height) < 0.1, (width, height)
            # Most printers can't reach the outer 6 mm.
            assert 6 < left < paper_width - width - 6, left
            assert 6 < bottom < paper_height - height - 6, bottom

        check_job(pdf, 30_000_000)


def run(options):
    subprocess.run([os.environ["PROGRAM"], *options.split()], check=True, capture_output=True)


def check_single(options):
    run(f"{options} --out sheet.svg --key key.svg")
    for page in ["sheet.svg", "key.svg"]:
        pdf = print_to_pdf(page)
        print(f"{page} of {options} takes {len(pdf):,} bytes")
        check_job(pdf, 2_000_000)


def make_set(count):
    Path("class.txt").write_text(("W" * 40 + ", hard, 80\n") * count)
    run("--class class.txt --seed 1 --out sheets.html --key keys.html")


for fields, level in [(15, "easy"), (30, "hard"), (80, "medium")]:
    check_single(f"--seed 1 --fields {fields} --level {level}")
make_set(40)
check("sheets.html", 250, [1] * 40)
check("keys.html", 125, [2] * 20)
make_set(3)
check("keys.html", 125, [2, 1])
