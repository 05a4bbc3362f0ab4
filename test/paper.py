#!/usr/bin/env python3
# Has Chromium print the largest set on A4 and Letter, and measures each picture in the PDF.
import os
import re
import shutil
import subprocess
import sys
import zlib
from pathlib import Path

PAPERS = {"A4": (210, 297), "Letter": (215.9, 279.4)}
MM_PER_POINT = 25.4 / 72

browser = shutil.which("chromium") or shutil.which("chromium-browser")
if not browser:
    Path(os.environ["SKIP_FILE"]).write_text("Chromium isn't installed")
    sys.exit()


def print_to_pdf(document, paper):
    # The command line has no option for the paper, so a copy of the document asks for it.
    html = Path(document).read_bytes()
    sized = Path("sized.html").resolve()
    sized.write_bytes(html.replace(b"<style>", b"<style>@page { size: %s }" % paper.encode()))

    # It opens only this page, so it needs no sandbox, which it can't have when it's run as root.
    options = ["--headless", "--no-sandbox", "--disable-background-networking"]
    files = [f"--user-data-dir={os.getcwd()}/profile", "--print-to-pdf=out.pdf", sized.as_uri()]
    Path("out.pdf").unlink(missing_ok=True)
    subprocess.run([browser, *options, *files], check=True, timeout=120, capture_output=True)
    return Path("out.pdf").read_bytes()


# Yields where the white ground of each picture is, as its left, bottom, width and height in mm.
def pictures_on(page):
    transforms, numbers = [(1, 1, 0, 0)], []
    for word in page.split():
        x_scale, y_scale, x, y = transforms[-1]
        if word == b"q":
            transforms.append(transforms[-1])
        elif word == b"Q":
            transforms.pop()
        elif word == b"cm":
            a, _, _, d, e, f = map(float, numbers[-6:])
            transforms[-1] = (x_scale * a, y_scale * d, x + x_scale * e, y + y_scale * f)
        elif word == b"re" and numbers[-4:-1] == [b"0", b"0", b"1900"]:
            height = -y_scale * float(numbers[-1])
            yield [length * MM_PER_POINT for length in (x, y - height, x_scale * 1900, height)]
        numbers.append(word)


def pages_of(pdf):
    for number in re.findall(rb"/Contents (\d+) 0 R", pdf):
        stream = re.search(rb"\n%s 0 obj.*?stream\n(.*?)endstream" % number, pdf, re.DOTALL)
        yield list(pictures_on(zlib.decompress(stream[1])))


def check(document, picture_height, pictures_per_page):
    for paper, (paper_width, paper_height) in PAPERS.items():
        pdf = print_to_pdf(document, paper)
        print(f"{document} on {paper} takes {len(pdf):,} bytes")
        width, height = re.search(rb"/MediaBox \[0 0 (\S+) (\S+)\]", pdf).groups()
        assert abs(float(width) * MM_PER_POINT - paper_width) < 0.5
        assert abs(float(height) * MM_PER_POINT - paper_height) < 0.5

        pages = list(pages_of(pdf))
        assert [len(page) for page in pages] == pictures_per_page, pages
        for left, bottom, width, height in sum(pages, []):
            assert abs(width - 190) < 0.1 and abs(height - picture_height) < 0.1, (width, height)
            # Most printers can't reach the outer 6 mm.
            assert 6 < left < paper_width - width - 6, left
            assert 6 < bottom < paper_height - height - 6, bottom

        # It would be hundreds of megabytes if each field's hatching covered the whole picture.
        assert len(pdf) < 30_000_000


def make_set(count):
    Path("class.txt").write_text(("W" * 40 + ", hard, 80\n") * count)
    options = "--class class.txt --seed 1 --out sheets.html --key keys.html"
    subprocess.run([os.environ["PROGRAM"], *options.split()], check=True, capture_output=True)


make_set(40)
check("sheets.html", 250, [1] * 40)
check("keys.html", 125, [2] * 20)
make_set(3)
check("keys.html", 125, [2, 1])
