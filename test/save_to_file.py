#!/usr/bin/env python3
"""Saves a plan under long and odd names, and opens the file that the page names from the disk."""
import json
import os
import sys
import tempfile

sys.dont_write_bytecode = True

import browser

TITLE = "document.querySelector('input.title')"
TITLES = [
    "音" * 80,
    "a" * 300,
    "a" + "🔊" * 70,
    "".join(map(chr, range(33, 127))),
    ". ~\u3000Friday 9/1 \u200d\u00ad\ufffe.",
    "...",
]


def rename(tab, title):
    tab.evaluate(f"{TITLE}.select(); {TITLE}.focus()")
    tab.call("Input.insertText", text=title)


def wait_for_download(tab):
    while (state := tab.event("Browser.downloadProgress")["state"]) == "inProgress":
        pass
    assert state == "completed", f"the download was {state}"


def check_saving(tab, title, folder):
    saving = {"behavior": "allow", "downloadPath": folder, "eventsEnabled": True}
    tab.call("Browser.setDownloadBehavior", **saving)
    rename(tab, title)
    tab.click("Plans")
    tab.click("Save to a file")
    wait_for_download(tab)
    [name] = os.listdir(folder)
    os.remove(f"{folder}/{name}")

    tab.click("Plans")
    tab.click("Example: Town square")
    tab.click("Save to a file, then open")
    wait_for_download(tab)
    news = tab.wait_for("[...document.querySelectorAll('.toast')].map(it => it.textContent).join()")
    assert f"“{name}”" in news, (name, news)
    tab.open_file(f"{folder}/{name}")
    tab.wait_for(f"{TITLE}.value == {json.dumps(title)}")


# Each gets a new browser, so that no earlier message is showing.
for title in TITLES:
    with (
        browser.serve_site() as site,
        browser.open_page(*site) as tab,
        tempfile.TemporaryDirectory() as folder,
    ):
        check_saving(tab, title, folder)
