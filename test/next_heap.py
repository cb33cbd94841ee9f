#!/usr/bin/env python3
"""Checks that "Next heap" starts from the top after the scrolls that a page test can't make.

Two are still gliding when the button is pressed, and the third pans a page that a pinch has zoomed.
"""
import sys, time
from chromium import open_site


def glide(tab):
    tab.run("scrollTo({top: 500, behavior: 'smooth'})")


# The finger and the wheel are on the backdrop, so they scroll the page and not the results.
def fling(tab):
    tab.call("Input.dispatchTouchEvent", type="touchStart", touchPoints=[{"x": 10, "y": 500}])
    for y in range(470, 350, -30):
        tab.call("Input.dispatchTouchEvent", type="touchMove", touchPoints=[{"x": 10, "y": y}])
    tab.call("Input.dispatchTouchEvent", type="touchEnd", touchPoints=[])


def pinch_and_pan(tab):
    tab.call("Emulation.setPageScaleFactor", pageScaleFactor=1.5)
    tab.call("Input.dispatchMouseEvent", type="mouseWheel", x=10, y=100, deltaX=0, deltaY=500)


faults = []
with open_site(flags=["--enable-smooth-scrolling"]) as (tab, address):
    tab.resize(800, 600)
    for scroll in [glide, fling, pinch_and_pan]:
        tab.open_after(address, 10)
        tab.until('!!document.querySelector("dialog[open]")')
        scroll(tab)
        tab.until("visualViewport.pageTop > 0")
        tab.run('document.querySelector("dialog .primary").click()')
        tab.expect("?heap=2", 10)
        time.sleep(2)
        pixels = tab.run("visualViewport.pageTop")
        if pixels != 0:
            faults.append(f"after {scroll.__name__}, the new heap's page was {pixels} pixels down")

if faults:
    sys.exit("\n".join(faults))
