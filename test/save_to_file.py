#!/usr/bin/env python3
"""Saves a plan under long names, and opens each file that lands on the disk."""
import json
import os
import sys
import tempfile

sys.dont_write_bytecode = True

import browser

TITLE = "document.querySelector('input.title')"


def rename(tab, title):
    tab.evaluate(f"{TITLE}.select(); {TITLE}.focus()")
    tab.call("Input.insertText", text=title)


def downloaded(tab, folder):
    """Waits for the download to end, and returns the name of its file."""
    while (state := tab.event("Browser.downloadProgress")["state"]) == "inProgress":
        pass
    assert state == "completed", f"the download was {state}"
    [name] = os.listdir(folder)
    return name


with browser.serve_site() as site, browser.open_page(*site) as tab:
    for title in "音" * 80, "a" * 300:
        with tempfile.TemporaryDirectory() as folder:
            saving = {"behavior": "allow", "downloadPath": folder, "eventsEnabled": True}
            tab.call("Browser.setDownloadBehavior", **saving)
            rename(tab, title)
            tab.click("Plans")
            tab.click("Save to a file")
            name = downloaded(tab, folder)

            tab.click("Plans")
            tab.click("Example: Town square")
            tab.click("Open without saving")
            tab.wait_for(f"{TITLE}.value == 'Town square'")
            tab.open_file(f"{folder}/{name}")
            tab.wait_for(f"{TITLE}.value == {json.dumps(title)}")
