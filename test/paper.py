#!/usr/bin/env python3
"""Prints the built page to A4 with Chromium's own Print, and reads the cutting list off the sheets.

A page test only switches the print styles on. That makes no sheets, and it takes the focus from a
field, which a real printout doesn't.
"""
import base64
import contextlib
import functools
import http.server
import json
import math
import os
import re
import shutil
import signal
import subprocess
import tempfile
import threading
import zlib


class Tab:
    """A tab of a headless Chromium, driven through its DevTools pipe."""

    def __init__(self, chromium):
        self.chromium, self.session = chromium, {}
        target = self.call("Target.createTarget", url="about:blank")
        self.session = self.call("Target.attachToTarget", flatten=True, **target)
        self.call("Page.enable")
        self.call("Emulation.setFocusEmulationEnabled", enabled=True)

    def call(self, method, **params):
        request = {"id": 1, "method": method, "params": params, **self.session}
        self.chromium.stdin.write(json.dumps(request).encode() + b"\0")
        self.chromium.stdin.flush()
        return self.wait_for(lambda message: "id" in message)["result"]

    def wait_for(self, is_wanted):
        while True:
            text = bytearray()
            while (byte := self.chromium.stdout.read(1)) != b"\0":
                assert byte, "Chromium has stopped"
                text += byte
            if is_wanted(message := json.loads(text)):
                assert "error" not in message, message
                return message

    def run(self, script):
        reply = self.call("Runtime.evaluate", expression=script, awaitPromise=True)
        assert "exceptionDetails" not in reply, reply
        return reply["result"].get("value")

    def visit(self, address):
        self.call("Page.navigate", url=address)
        self.wait_for(lambda message: message.get("method") == "Page.loadEventFired")
        self.run("""(async () => {
            while (!document.querySelector(".cutting")) await new Promise(requestAnimationFrame)
        })()""")

    def type(self, label, text):
        """Replaces what's in a field, and leaves the focus there."""
        self.run(f"""{{
            const field = [...document.querySelectorAll("input, textarea")].find(
                it => (it.ariaLabel ?? it.labels[0]?.textContent) == {json.dumps(label)})
            field.focus()
            field.select()
        }}""")
        self.call("Input.insertText", text=text)

    def printed_text(self):
        reply = self.call("Page.printToPDF", paperWidth=8.27, paperHeight=11.69)
        return text_of(base64.b64decode(reply["data"]))


def rows_in(text):
    """Each row of the cutting list: its ply, its angle, its length, and its width or widths."""
    widths = r"(?:\n[\d.]+\s+mm\s+at \d+)+|\n[\d.]+\s+mm"
    row = rf"(?m)^(\d+)\n(\S+°)\n[^\d−]+\n(?:\d+–|−\d+ to )\d+\s+mm\n(\d+)\s+mm({widths})$"
    return [" ".join(" ".join(cells).replace("mm", "").split()) for cells in re.findall(row, text)]


def text_of(pdf):
    """The text of one of Chromium's PDFs, with a line for each run of it."""
    objects = dict(re.findall(rb"(?s)(\d+) 0 obj\n(.*?)\nendobj", pdf))

    def stream(number):
        return zlib.decompressobj().decompress(objects[number].split(b"stream\n", 1)[1]).decode()

    @functools.cache
    def letters(font):
        table = stream(re.search(rb"/ToUnicode (\d+)", objects[font.encode()])[1])
        found = {}
        for line in table.split("endcodespacerange")[1].splitlines():
            if codes := re.findall(r"<(\w+)>", line):
                first, last = int(codes[0], 16), int(codes[-2], 16)
                letter = bytes.fromhex(codes[-1]).decode("utf-16-be")
                for glyph in range(first, last + 1):
                    found[glyph] = letter[:-1] + chr(ord(letter[-1]) + glyph - first)
        return found

    text, operators = "", re.compile(r"/F(\d+) [\d.]+ Tf|<(\w+)> Tj|\b(ET)\b")
    for sheet in re.findall(rb"/Contents (\d+) 0 R", pdf):
        for new_font, glyphs, end in operators.findall(stream(sheet)):
            if new_font:
                font = new_font
            elif end:
                text += "\n"
            else:
                text += "".join(letters(font)[int(it, 16)] for it in re.findall("....", glyphs))
    return text


class QuietHandler(http.server.SimpleHTTPRequestHandler):
    def log_message(self, *_):
        pass


@contextlib.contextmanager
def open_site():
    handler = functools.partial(QuietHandler, directory=os.environ["SITE"])
    server = http.server.ThreadingHTTPServer(("127.0.0.1", 0), handler)
    threading.Thread(target=server.serve_forever, daemon=True).start()

    program = os.environ.get("CHROME_PATH") or shutil.which("chromium") or "google-chrome"
    flags = ["--no-sandbox"] if os.environ.get("STET_NO_BROWSER_SANDBOX") else []
    with tempfile.TemporaryDirectory(ignore_cleanup_errors=True) as profile:
        flags += ["--headless", "--remote-debugging-pipe", f"--user-data-dir={profile}"]

        # The pipe is files 3 and 4, and Chromium quits when it's closed.
        command = ["sh", "-c", 'exec "$@" 3<&0 4>&1 >/dev/null 2>&1', "sh", program, *flags]
        with subprocess.Popen(command, stdin=subprocess.PIPE, stdout=subprocess.PIPE) as chromium:
            tab = Tab(chromium)
            tab.visit(f"http://127.0.0.1:{server.server_port}/")
            yield tab


def expect_rows(tab, expected):
    text = tab.printed_text()
    rows = rows_in(text)
    assert rows == expected, f"{len(rows)} rows were printed: {rows}"
    return text


def expect_sentence(text, sentence):
    assert sentence.replace(" ", "") in "".join(text.split()), sentence


def width(mandrel, beneath):
    """Each ply is 0.125 mm thick, and is wrapped at its middle, with 5 mm of overlap."""
    return f"{math.ceil(10 * math.pi * (mandrel + 0.125 + 0.25 * beneath)) / 10 + 5:.1f}"


signal.alarm(180)
with open_site() as tab:
    tab.type("Layup code", "0/90")
    expect_rows(tab, ["1 0° 620 137.4", "2 90° 620 138.2"])

    tab.type("Mandrel ⌀, mm", "31,750")
    expect_rows(tab, [])

    # This size can be read, but its field hasn't been left.
    tab.type("Mandrel ⌀, mm", "31,75")
    expect_rows(tab, ["1 0° 620 105.2", "2 90° 620 106.0"])

    tab.type("Mandrel ⌀, mm", "42")
    tab.type("Trim, mm", "101")
    expect_rows(tab, [])

    # Nor has this one's.
    tab.type("Trim, mm", "20")
    text = expect_rows(tab, ["1 0° 660 137.4", "2 90° 660 138.2"])
    assert text.count("−20 to 640") == 2
    expect_sentence(text, "20 mm is sawn off each end.")

    tab.type("Trim, mm", "0")
    tab.type("Layup code", "[0/90]50s")
    angles = [0, 90] * 50 + [90, 0] * 50
    largest = [f"{i + 1} {angle}° 620 {width(42, i)}" for i, angle in enumerate(angles)]
    assert largest[-1] == "200 0° 620 293.7"
    expect_rows(tab, largest)

    # This taper is too steep. It's being typed for the first printout, and saved for the second.
    tab.type("Length, mm", "160")
    tab.type("Mandrel ⌀, mm", "34")
    tab.type("End ⌀, mm", "44")
    tab.type("Taper from, mm", "40")
    tab.type("Taper to, mm", "89")
    expect_rows(tab, [])
    expect_rows(tab, [])

    # It has been mended, but its field hasn't been left.
    tab.type("Taper to, mm", "120")
    places = [(0, 34), (40, 34), (120, 44), (160, 44)]
    tapered = [
        f"{i + 1} {angle}° 160 " + " ".join(f"{width(size, i)} at {at}" for at, size in places)
        for i, angle in enumerate(angles)
    ]
    assert tapered[-1] == "200 0° 160 268.6 at 0 268.6 at 40 300.0 at 120 300.0 at 160"
    text = expect_rows(tab, tapered)
    for sentence in [
        "Center the widths on one line, and cut straight from each to the next.",
        "The mandrel tapers from ⌀34 mm at 40 mm to ⌀44 mm at 120 mm along the tube.",
    ]:
        expect_sentence(text, sentence)

    tab.type("Trim, mm", "100")
    places = [(0, 34), (140, 34), (220, 44), (360, 44)]
    trimmed = [
        f"{i + 1} {angle}° 360 " + " ".join(f"{width(size, i)} at {at}" for at, size in places)
        for i, angle in enumerate(angles)
    ]
    assert expect_rows(tab, trimmed).count("−100 to 260") == 200

    # The page's own Print makes no PDF here, so this looks at the list as the printout starts.
    # It comes last, since nothing else can be printed until it's over.
    tab.type("Layup code", "0/90")
    tab.type("End ⌀, mm", "31,75")
    tab.type("Mandrel ⌀, mm", "31,75")
    widths = tab.run("""new Promise(resolve => {
        const all = selector => [...document.querySelectorAll(selector)]
        onbeforeprint = () => resolve(all(".cutting td:last-child").map(it => it.textContent).join())
        all("button").find(it => it.textContent == "Print").click()
    })""")
    assert widths == "105.2 mm,106.0 mm", widths
