#!/usr/bin/env python3
"""Changes the plan, kills the browser a few seconds later, and looks for the change afterward."""
import sys
import time

sys.dont_write_bytecode = True

import browser

PINS = "[...document.querySelectorAll('#chain .tag text')].map(it => it.textContent).join(' ')"

with browser.serve_site() as site:
    with browser.open_page(*site) as tab:
        for pin in "1°", "2°", "7.5°":
            tab.click(pin)
        pinned = tab.wait_for(f"{PINS}.startsWith('7.5°') && {PINS}")
        time.sleep(4)

    with browser.open_page(*site) as tab:
        tab.wait_for(f"{PINS} == '{pinned}'")
