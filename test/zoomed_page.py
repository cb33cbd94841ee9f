#!/usr/bin/env python3
"""Checks that the aim stays under a still mouse as a trackpad zooms the page, which a page test can't do."""
import sys, time
from chromium import open_site

X, Y, SCALE = 600, 300, 1.5


def mouse(tab, kind, x, y, **more):
    tab.call("Input.dispatchMouseEvent", type=kind, x=x, y=y, **more)


def thrown_at(tab, address, zoom, is_mouse_moved_after):
    """Throws by Space, which goes to the marks wherever they are."""
    tab.open_after(address, 0)
    tab.run('document.querySelector("#scene").focus({preventScroll: true})')
    mouse(tab, "mouseMoved", X, Y)
    zoom(tab)
    time.sleep(1)
    if is_mouse_moved_after:
        # Chromium takes these in the page's pixels, so this is the same place on the screen.
        mouse(tab, "mouseMoved", X / SCALE, Y / SCALE)
    tab.press(" ", "Space")
    tab.expect("", 9)
    return tab.run("localStorage['game/1']")


def pinch(tab):
    tab.call("Emulation.setPageScaleFactor", pageScaleFactor=SCALE)


def pinch_and_pan(tab):
    pinch(tab)
    mouse(tab, "mouseWheel", X / SCALE, Y / SCALE, deltaX=90, deltaY=120)
    tab.until("visualViewport.offsetTop > 0")


with open_site() as (tab, address):
    tab.resize(1280, 800)
    for zoom in [pinch, pinch_and_pan]:
        still, moved = [thrown_at(tab, address, zoom, is_moved) for is_moved in [False, True]]
        if still != moved:
            sys.exit(f"after {zoom.__name__}, the marks were at {still}, and the mouse at {moved}")
