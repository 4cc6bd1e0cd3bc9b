#!/usr/bin/env python3
"""Presses Print in the built page, and reads the sheets that Chromium makes.

A page test can't see the print dialog open, and isn't split into sheets of paper.
"""
import base64
import functools
import http.server
import itertools
import json
import os
import re
import shutil
import signal
import string
import subprocess
import sys
import tempfile
import threading
import time
import zlib

# Sizes of paper, in inches.
A4, A4_ACROSS, A5, LETTER = (8.27, 11.69), (11.69, 8.27), (5.83, 8.27), (8.5, 11)

RESERVE = "Reserve, not for any site"


class Chromium:
    """One tab of a headless Chromium, driven through the pipes of its DevTools protocol."""

    def __init__(self, program, profile):
        flags = ["--headless", "--remote-debugging-pipe", f"--user-data-dir={profile}"]
        if os.environ.get("STET_NO_BROWSER_SANDBOX") == "1":  # The page tests follow this too.
            flags.append("--no-sandbox")

        # Chromium reads commands from descriptor 3, and writes to 4.
        self.process = subprocess.Popen(
            ["sh", "-c", 'exec "$@" 3<&0 4>&1 </dev/null >/dev/null 2>&1', "sh", program, *flags],
            stdin=subprocess.PIPE,
            stdout=subprocess.PIPE,
        )
        self.unread, self.calls, self.session = b"", 0, {}

    def open_tab(self):
        self.session = {}
        target = self.call("Target.createTarget", url="about:blank")
        self.session = self.call("Target.attachToTarget", **target, flatten=True)

    def call(self, method, **params):
        self.calls += 1
        command = {"id": self.calls, "method": method, "params": params, **self.session}
        self.process.stdin.write(json.dumps(command).encode() + b"\0")
        self.process.stdin.flush()
        while True:
            while b"\0" not in self.unread:
                more = self.process.stdout.read1()
                assert more, "Chromium stopped"
                self.unread += more
            message, self.unread = self.unread.split(b"\0", 1)
            reply = json.loads(message)
            if reply.get("id") == self.calls:
                assert "error" not in reply, reply
                return reply["result"]

    def run(self, script):
        reply = self.call("Runtime.evaluate", expression=script, returnByValue=True)
        assert "exceptionDetails" not in reply, reply
        return reply["result"].get("value")

    def wait_for(self, script):
        deadline = time.monotonic() + 30
        while not self.run(script):
            assert time.monotonic() < deadline, f"this never became true: {script}"
            time.sleep(0.05)

    def close(self):
        self.process.stdin.close()  # It exits when its pipe closes.
        try:
            self.process.wait(20)
        except subprocess.TimeoutExpired:
            self.process.kill()


class QuietHandler(http.server.SimpleHTTPRequestHandler):
    def log_message(self, *_):
        pass


def site(number, name, most_people, count=1):
    households = [
        [{"adults": people - children, "children": children}, count]
        for people in range(1, most_people + 1)
        for children in range(people + 1)
    ]
    return {"id": number, "name": name, "households": households}


# The short lists would fit on one sheet together. The long one has all ninety makeups.
PLAN = {
    "stet_version": 3,
    "title": "Printing",
    "items": [{"id": 1, "name": "Blanket", "price": 10, "per_person": 1}],
    "kits": [{"id": 1, "name": "Bedding", "contents": [[1, 2]]}],
    "sites": [site(1, "North", 1), site(2, "South", 1), site(3, "Long", 12), site(4, "West", 1)],
}


def press_print(tab, label):
    button = f"[...document.querySelectorAll('button')].find(b => b.innerText.trim() == '{label}')"
    tab.wait_for(f"Boolean({button})")

    # The real dialog would stay open, with nobody to answer it.
    tab.run("window.prints = 0; window.print = () => { window.prints += 1 }")
    tab.run(f"{button}.click()")
    tab.wait_for("window.prints > 0")
    assert tab.run("window.prints") == 1


def printed(tab):
    """Returns the number of sheets, and each site's name with its sheet and its height there."""
    reply = tab.call("Page.printToPDF", generateDocumentOutline=True, generateTaggedPDF=True)
    pdf = base64.b64decode(reply["data"]).decode("latin-1")

    # Chromium writes the sheets in order, and puts each heading in the PDF's outline.
    sheets = re.findall(r"(\d+) 0 obj\s*<</Type /Page\b", pdf)
    headings = re.findall(r"/Title \((.*?)\)\s*/Dest \[(\d+) 0 R /XYZ \S+ (\S+)", pdf)
    return len(sheets), [
        (title, sheets.index(sheet) + 1, float(height))
        for title, sheet, height in headings
        if title not in ("Load", "Hand out")
    ]


def sheet_texts(tab, paper):
    """Returns the letters on each sheet, with no spaces, since a line may break anywhere."""
    reply = tab.call("Page.printToPDF", paperWidth=paper[0], paperHeight=paper[1])
    pdf = base64.b64decode(reply["data"]).decode("latin-1")
    objects = dict(re.findall(r"(\d+) 0 obj\n(.*?)\nendobj", pdf, re.S))

    def stream(owner, key):
        body = objects[re.search(rf"/{key} (\d+) 0 R", owner)[1]]
        return zlib.decompress(body.split("stream\n", 1)[1].encode("latin-1")).decode("latin-1")

    # Text is drawn by the numbers of its glyphs, and each font has a table of their letters.
    @functools.cache
    def letters(font):
        table = stream(objects[font], "ToUnicode").split("endcodespacerange")[1]
        found = {}
        for first, last, code in re.findall(r"^<(\w+)> (?:<(\w+)> )?<(\w+)>$", table, re.M):
            text = bytes.fromhex(code).decode("utf-16-be")
            for step, glyph in enumerate(range(int(first, 16), int(last or first, 16) + 1)):
                found[glyph] = text[:-1] + chr(ord(text[-1]) + step)
        return found

    def text_on(sheet):
        fonts, text = dict(re.findall(r"/(F\d+) (\d+) 0 R", sheet)), ""
        for name, glyphs in re.findall(r"/(F\d+) \S+ Tf|<(\w+)> Tj", stream(sheet, "Contents")):
            if name:
                font = fonts[name]
            digits = 2 if "/Type3" in objects[font] else 4
            for glyph in re.findall("." * digits, glyphs):
                text += letters(font).get(int(glyph, 16), "")
        return "".join(text.split())

    return [text_on(body) for body in objects.values() if re.match(r"<</Type /Page\b", body)]


def sites_by_sheet(tab, names, paper):
    """Returns the one site that each sheet names."""
    found = []
    for number, text in enumerate(sheet_texts(tab, paper), 1):
        named = [name for name in names if name.replace(" ", "") in text]
        assert len(named) == 1, f"sheet {number} on {paper} names {named}: {text[:200]}"
        found += named
    return found


def open_screen(tab, address, plan, screen="packing"):
    tab.open_tab()
    tab.call("Page.enable")
    if plan:
        store = f"localStorage.setItem('winter-kits', {json.dumps(json.dumps(plan))})"
        tab.call("Page.addScriptToEvaluateOnNewDocument", source=store)
    tab.call("Page.navigate", url=f"{address}/?screen={screen}")
    tab.wait_for("Boolean(document.querySelector('main table'))")


def fetch_example(tab, address):
    """Returns the example as the page saves it, which it does at the first edit."""
    open_screen(tab, address, None)
    tab.run("""{
        const title = document.querySelector('.plan-title')
        title.value = 'Winter order'
        title.dispatchEvent(new Event('change', { bubbles: true }))
    }""")
    tab.wait_for("Boolean(localStorage.getItem('winter-kits'))")
    return json.loads(tab.run("localStorage.getItem('winter-kits')"))


def expect_every_sheet_named(tab, address, plan, papers):
    """The first two sites' lists have to run on."""
    names = [each["name"] for each in plan["sites"]]
    open_screen(tab, address, plan)
    press_print(tab, f"Print {len(names)} lists")
    for paper in papers:
        found = sites_by_sheet(tab, names, paper)
        assert [name for name, _ in itertools.groupby(found)] == names, found
        assert all(found.count(name) > 1 for name in names[:2]), found


def sheets_with_reserve(tab, address, plan):
    """Returns the list that each sheet names, once the plan has a reserve."""
    names = [each["name"] for each in plan["sites"]] + [RESERVE]
    open_screen(tab, address, {**plan, "reserve": 5})
    press_print(tab, f"Print {len(names)} lists")
    found = sites_by_sheet(tab, names, A4)
    assert [name for name, _ in itertools.groupby(found)] == names, found
    return found


def check_example_takes_a_sheet_for_each_list(tab, address, example):
    names = ["Zaatari camp", "Azraq camp", "Mafraq", "East Amman"]
    open_screen(tab, address, example)
    press_print(tab, "Print 4 lists")
    for paper in (A4, LETTER):
        assert sites_by_sheet(tab, names, paper) == names

    found = sheets_with_reserve(tab, address, example)
    assert found == names + [RESERVE], found


def check_order_takes_four_sheets_at_most(tab, address, example):
    for limit, over in [(None, 0), (1, 6)]:
        open_screen(tab, address, {**example, "parcel_limit": limit}, "order")
        sheets = sheet_texts(tab, A4)
        assert len(sheets) <= 4, f"the order runs to {len(sheets)} sheets"
        text = "".join(sheets)
        assert (text.count("Covered"), text.count("overthelimit)")) == (19, over), text


def check_long_lists_name_every_sheet(tab, address, example):
    camps = [site(1, "Zaatari camp", 12, count=3), site(2, "Azraq camp", 12, count=3)]
    crowded = {**example, "sites": camps + example["sites"][2:]}

    # With each length of paper, the lists break at other places.
    papers = [A4, LETTER, A4_ACROSS, *[(A4[0], 7 + step / 5) for step in range(12)]]
    expect_every_sheet_named(tab, address, crowded, papers)


def check_longest_names_are_on_every_sheet(tab, address):
    """Here the parcels to load run on too. The names that begin with a number are framed."""
    for starts in (range(20), string.ascii_lowercase):
        items = [{"id": id, "name": f"{starts[id]:W<120}", "per_home": 1} for id in range(20)]
        kits = [
            {"id": id, "name": f"{starts[id]:M<120}", "contents": [[id, 1]]} for id in range(16)
        ]
        sites = [site(id, f"{'W' * 119}{letter}", 1) for id, letter in enumerate("AB")]
        longest = {**PLAN, "title": "W" * 120, "items": items, "kits": kits, "sites": sites}
        expect_every_sheet_named(tab, address, longest, [A4, A4_ACROSS, A5])
        found = sheets_with_reserve(tab, address, longest)
        assert found.count(RESERVE) > 1, found


def check_each_list_starts_a_sheet(tab, address):
    open_screen(tab, address, PLAN)
    press_print(tab, "Print 4 lists")
    sheets, starts = printed(tab)
    assert sheets > 4, f"the long list should run on, but there are {sheets} sheets"
    assert [(name, sheet) for name, sheet, _ in starts] == [
        ("North", 1), ("South", 2), ("Long", 3), ("West", sheets),
    ], starts

    # West is at the top of its sheet as North is, and not below the end of the long list. Heights
    # are in points, and text is placed to the nearest pixel.
    assert all(abs(height - starts[0][2]) < 2 for _, _, height in starts), starts

    tab.run("""{
        const choice = document.querySelector('select[aria-label=Site]')
        choice.value = '2'
        choice.dispatchEvent(new Event('change', { bubbles: true }))
    }""")
    press_print(tab, "Print 1 list")
    sheets, starts = printed(tab)
    assert (sheets, [name for name, _, _ in starts]) == (1, ["South"]), (sheets, starts)


# For each frame: its name, whether it's drawn in ink on all four sides and in one piece, and
# whether the name's first character is to the left of its last.
FRAMES = """[...document.querySelectorAll('.framed')].filter(each => each.offsetWidth).map(each => {
    const style = getComputedStyle(each)
    const text = document.createTreeWalker(each, NodeFilter.SHOW_TEXT).nextNode()
    const left = at => {
        const range = new Range()
        range.setStart(text, at)
        range.setEnd(text, at + 1)
        return range.getBoundingClientRect().left
    }
    const is_inked = ['Top', 'Right', 'Bottom', 'Left'].every(side =>
        parseFloat(style[`border${side}Width`]) >= 1 && style[`border${side}Color`] == style.color)
    const is_whole = each.getClientRects().length == 1
    return [text.data, is_inked && is_whole, left(0) < left(text.length - 1)]
})"""


def check_frames_are_inked_and_run_their_own_way(tab, address):
    runs_rightward = {"طرد 3": False, "2 بطانية": False, "2 person kit": True}
    items = [{"id": 1, "name": "2 بطانية", "price": 10, "per_person": 1}]
    kits = [
        {"id": 1, "name": "طرد 3", "contents": [[1, 1]]},
        {"id": 2, "name": "2 person kit", "contents": [[1, 2]]},
    ]
    plan = {**PLAN, "items": items, "kits": kits, "sites": [site(1, "North", 3)]}
    for screen, media in itertools.product(["order", "packing"], ["screen", "print"]):
        open_screen(tab, address, plan, screen)
        tab.call("Emulation.setEmulatedMedia", media=media)
        frames = {tuple(frame) for frame in tab.run(FRAMES)}
        assert frames == {(name, True, way) for name, way in runs_rightward.items()}, frames


def main():
    names = ["chromium", "chromium-browser", "google-chrome", "chrome-headless-shell"]
    choices = [os.environ.get("CHROME"), os.environ.get("CHROME_PATH"), *map(shutil.which, names)]
    program = next(filter(None, choices), None)
    if not program:
        with open(os.environ["SKIP_FILE"], "w") as skip:
            skip.write("Chromium wasn't found.")
        return

    signal.signal(signal.SIGALRM, lambda *_: sys.exit("Chromium didn't answer in two minutes."))
    signal.alarm(120)
    handler = functools.partial(QuietHandler, directory=os.environ["SITE"])
    server = http.server.ThreadingHTTPServer(("127.0.0.1", 0), handler)
    threading.Thread(target=server.serve_forever, daemon=True).start()
    with tempfile.TemporaryDirectory(ignore_cleanup_errors=True) as profile:
        tab = Chromium(program, profile)
        try:
            address = f"http://127.0.0.1:{server.server_port}"
            example = fetch_example(tab, address)
            check_example_takes_a_sheet_for_each_list(tab, address, example)
            check_order_takes_four_sheets_at_most(tab, address, example)
            check_long_lists_name_every_sheet(tab, address, example)
            check_longest_names_are_on_every_sheet(tab, address)
            check_each_list_starts_a_sheet(tab, address)
            check_frames_are_inked_and_run_their_own_way(tab, address)
        finally:
            tab.close()


if __name__ == "__main__":
    main()
