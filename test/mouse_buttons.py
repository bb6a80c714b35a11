#!/usr/bin/env python3
"""Drags a cabinet with each mouse button, which a page test can't. Only the main one bends it."""
import sys

sys.dont_write_bytecode = True

import browser


def pin_after_drag(tab, button):
    hinge = """document.querySelector("[aria-label='Hinge above cabinet 6']")"""
    box = tab.evaluate(f"{hinge}.querySelector('polygon').getBoundingClientRect().toJSON()")
    x, y = box["x"] + box["width"] / 2, box["y"] + box["height"] / 2
    for step, at in ("mousePressed", x), ("mouseMoved", x - 28), ("mouseReleased", x - 28):
        tab.call("Input.dispatchMouseEvent", type=step, x=at, y=y, button=button, clickCount=1)
    drawn = "new Promise(done => requestAnimationFrame(() => setTimeout(done)))"
    tab.call("Runtime.evaluate", expression=drawn, awaitPromise=True)
    return tab.evaluate(f"{hinge}.querySelector('.tag').textContent")


with browser.serve_site() as site, browser.open_page(*site) as tab:
    for button, pin in ("middle", "3°"), ("right", "3°"), ("left", "5°"):
        assert pin_after_drag(tab, button) == pin, button
