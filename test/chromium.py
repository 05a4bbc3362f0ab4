# Drives Chromium for the scripts that look at pages, and reads where its PDFs put each picture.
import base64
import json
import os
import re
import shutil
import signal
import subprocess
import sys
import zlib
from pathlib import Path

MM_PER_INCH = 25.4
MM_PER_POINT = MM_PER_INCH / 72
PAPERS = {"A4": (210, 297), "Letter": (215.9, 279.4)}  # in mm


# Skips the script if there's no Chromium.
def command(profile):
    browser = shutil.which("chromium") or shutil.which("chromium-browser")
    if not browser:
        Path(os.environ["SKIP_FILE"]).write_text("Chromium isn't installed")
        sys.exit()

    # It opens only our pages, so it needs no sandbox, which it can't have when it's run as root.
    options = ["--headless", "--no-sandbox", "--disable-background-networking"]
    return [browser, *options, f"--user-data-dir={os.getcwd()}/{profile}"]


# A Chromium with one tab, which takes the DevTools protocol on descriptor 3 and answers on 4.
class Browser:
    def __init__(self, name):
        self.name = name

    def __enter__(self):
        script = f'exec "$@" --remote-debugging-pipe 3<&0 4>&1 > {self.name}.log 2>&1'
        pipes = {"stdin": subprocess.PIPE, "stdout": subprocess.PIPE}
        self.process = subprocess.Popen(["sh", "-c", script, "sh", *command(self.name)], **pipes)
        self.unread, self.events, self.session = b"", [], {}
        tab = self.call("Target.createTarget", url="about:blank")
        self.session = self.call("Target.attachToTarget", **tab, flatten=True)
        self.call("Page.enable")
        return self

    def __exit__(self, *_):
        self.process.stdin.close()  # This tells it to quit.
        self.process.wait(60)

    def receive(self):
        signal.alarm(120)  # This ends the script if the browser hangs.
        while b"\0" not in self.unread:
            piece = self.process.stdout.read1(1 << 20)
            assert piece, Path(f"{self.name}.log").read_text()
            self.unread += piece
        signal.alarm(0)
        text, self.unread = self.unread.split(b"\0", 1)
        message = json.loads(text)
        self.events.append(message.get("method"))
        return message

    def call(self, method, **params):
        request = {"id": 1, "method": method, "params": params, **self.session}
        self.process.stdin.write(json.dumps(request).encode() + b"\0")
        self.process.stdin.flush()
        while "id" not in (answer := self.receive()):
            pass
        assert "result" in answer, answer
        return answer["result"]

    def open(self, url):
        self.events.clear()
        self.call("Page.navigate", url=url)
        while "Page.loadEventFired" not in self.events:
            self.receive()

    def run(self, script):
        options = {"awaitPromise": True, "returnByValue": True}
        answer = self.call("Runtime.evaluate", expression=script, **options)
        assert "exceptionDetails" not in answer, answer["exceptionDetails"]
        return answer["result"].get("value")

    def open_file(self, file, fragment=""):
        self.open(Path(file).resolve().as_uri() + fragment)

    # Lets `run` call the functions of faults.js, until another page is opened.
    def load_checks(self):
        self.run((Path(__file__).parent / "faults.js").read_text(encoding="utf-8"))

    # It prints as a browser does by default, with the usual margins, a header and a footer.
    def print_to_pdf(self, file, paper="Letter", pages=""):
        self.open_file(file)
        width, height = (length / MM_PER_INCH for length in PAPERS[paper])
        options = {"paperWidth": width, "paperHeight": height, "displayHeaderFooter": True}
        return base64.b64decode(self.call("Page.printToPDF", pageRanges=pages, **options)["data"])


# Yields where the white ground of each picture is, as its left, bottom, width and height in mm.
def pictures_on(page):
    transforms, numbers = [(1, 1, 0, 0)], []
    for word in page.split():
        x_scale, y_scale, x, y = transforms[-1]
        if word == b"q":
            transforms.append(transforms[-1])
        elif word == b"Q":
            transforms.pop()
        elif word == b"cm":
            a, _, _, d, e, f = map(float, numbers[-6:])
            transforms[-1] = (x_scale * a, y_scale * d, x + x_scale * e, y + y_scale * f)
        elif word == b"re" and numbers[-4:-1] == [b"0", b"0", b"1900"]:
            height = -y_scale * float(numbers[-1])
            yield [length * MM_PER_POINT for length in (x, y - height, x_scale * 1900, height)]
        numbers.append(word)


def pages_of(pdf):
    for number in re.findall(rb"/Contents (\d+) 0 R", pdf):
        stream = re.search(rb"\n%s 0 obj.*?stream\n(.*?)endstream" % number, pdf, re.DOTALL)
        yield list(pictures_on(zlib.decompress(stream[1])))
