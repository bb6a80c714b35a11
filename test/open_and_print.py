#!/usr/bin/env python3
"""Opens the longest plan through the file chooser, prints its sheet, and reads the paper back."""
import base64
import json
import re
import sys
import tempfile

sys.dont_write_bytecode = True

import browser
import pdf

# Every row has a pin of its own, and a name that wraps, so the sheet runs on to a second page.
NAMES = {kind: f"Cabinet {kind} with a name long enough to need two lines" for kind in "abc"}
KINDS = "bca" * 8
PINS = [quarters / 4 for quarters in range(1, 24)]
SIZES = {"height": 40, "depth": 60, "weight": 50, "spread": 10, "level": 120}
PLAN = {
    "title": "Main left",
    "fence_limit": 30,
    "field": {"marks": [{"distance": meters, "height": 0} for meters in (10, 50, 100)]},
    "rig": {
        "models": [{"name": name, **SIZES} for name in NAMES.values()],
        "chain": {"pins": PINS, "cabinets": list(KINDS), "hinges": PINS},
        "frame": {"weight": 50, "spacing": 10, "holes": 7, "hole": 4},
        "hook_height": 14,
        "gain": 0,
    },
}
ROWS = [
    (str(place + 1), kind.upper(), NAMES[kind], pin)
    for place, (kind, pin) in enumerate(zip(KINDS, ["frame", *(f"{pin:g}°" for pin in PINS)]))
]


def wait_for_title(tab, title):
    tab.wait_for(f"document.querySelector('input.title').value == {json.dumps(title)}")


def open_file(tab, path):
    tab.open_file(path)
    wait_for_title(tab, "Main left")


def check_paper(tab):
    tab.wait_for("document.getAnimations().length == 0")
    for landscape in False, True:
        printed = base64.b64decode(tab.call("Page.printToPDF", landscape=landscape)["data"])
        assert pdf.page_count(printed) > 1, "the sheet fits one page, so no page break is tested"
        text = " ".join(pdf.words_in(printed))
        assert re.findall(r"(\d+) ([ABC]) · (.*?) (frame|[\d.]+°)", text) == ROWS, text
        assert text.startswith("Main left Pinning sheet"), text
        assert text.count("This hang is over the fence limit.") == 1, text
        for screen_only in "Hanging Speaker Curve", "The field", "Print", "Close", "Undo":
            assert screen_only not in text, text


with (
    browser.serve_site() as site,
    browser.open_page(*site) as tab,
    tempfile.NamedTemporaryFile("w", suffix=".json") as file,
):
    json.dump(PLAN, file)
    file.flush()
    open_file(tab, file.name)

    # A browser reports no change when the same file is chosen twice, unless the page sees to it.
    tab.click("Plans")
    tab.click("Example: Town square")
    tab.click("Open without saving")
    wait_for_title(tab, "Town square")
    open_file(tab, file.name)

    # The browser's own Print gives the sheet, whether its dialog is closed or open.
    check_paper(tab)
    tab.click("Pinning sheet")
    check_paper(tab)

    # This comes last, since nothing here can close the browser's print preview.
    tab.evaluate("""addEventListener("beforeprint", () => {
      window.rows_printed = document.querySelectorAll("dialog[open] tbody tr").length
    })""")
    tab.click("Print")
    assert tab.wait_for("window.rows_printed") == len(ROWS)
