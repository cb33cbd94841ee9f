#!/usr/bin/env python3
"""Checks that the whole picture comes back by itself after the browser has lost its graphics.

A page test can't take a 2D canvas's pixels away, so this restarts Chromium's GPU process.
"""
import itertools, time
from chromium import open_site, poll

SOFTWARE_GPU = ["--use-angle=swiftshader", "--enable-unsafe-swiftshader", "--ignore-gpu-blocklist"]

# The picture is read from a copy, since a canvas that's often read is moved off the GPU.
HELPERS = """
window.losses = 0
addEventListener("contextlost", () => losses++, true)
window.picture = () => {
  const pen = new OffscreenCanvas(50, 36).getContext("2d", {willReadFrequently: true})
  for (const canvas of document.querySelectorAll("canvas")) pen.drawImage(canvas, 0, 0, 50, 36)
  return pen.getImageData(0, 0, 50, 36).data.join()
}
"""

# This finds every canvas that the page draws on, even one that it never shows.
FIND_CANVASES = """
window.canvases = []
const getContext = HTMLCanvasElement.prototype.getContext
HTMLCanvasElement.prototype.getContext = function (...options) {
  if (!canvases.includes(this)) canvases.push(this)
  return getContext.apply(this, options)
}
window.wipe = (index, news) => {
  canvases[index].getContext("2d").reset()
  canvases[index].dispatchEvent(new Event(news))
}
"""


def open_after(tab, address, count):
    tab.resize(1280, 800)
    tab.open_after(address, count)
    tab.run(HELPERS)
    tab.until("picture().split(',').every((part, i) => i % 4 != 3 || part == 255)")


def game(tab):
    return tab.run("document.body.innerText + localStorage['game/1']")


def expect_picture(tab, wanted, when):
    def complaint(shown):
        wrong = sum(a != b for a, b in zip(shown.split(","), wanted.split(",")))
        return f"{when}, {wrong} of the picture's {50 * 36 * 4} numbers are wrong"

    poll(lambda: tab.run("picture()"), lambda shown: shown == wanted, complaint, seconds=20)


def restart_gpu(tab):
    tab.call("Browser.crashGpuProcess")
    tab.until("losses > 0")


def at_rest(tab, address):
    open_after(tab, address, 3)
    picture, before = tab.run("picture()"), game(tab)
    restart_gpu(tab)
    expect_picture(tab, picture, "after a loss at rest")
    assert game(tab) == before and all(words in before for words in ["7 pebbles", "75,231", "4,800"])


def during_slide(tab, address):
    open_after(tab, address, 1)
    picture, after = tab.run("picture()"), game(tab)
    open_after(tab, address, 0)

    # The first key aims at (0,13). The game that's compared has no aim, so a mouse then takes it away.
    tab.run('document.querySelector("#scene").focus()')
    for _ in range(7):
        tab.press("ArrowRight", "ArrowRight")
    tab.press(" ", "Space")
    for x in [500, 1]:
        tab.call("Input.dispatchMouseEvent", type="mouseMoved", x=x, y=400)
    tab.until("document.querySelectorAll('.grains dd')[1].innerText != '0'")
    restart_gpu(tab)
    tab.expect("", 9)
    expect_picture(tab, picture, "after a loss during a slide")
    assert game(tab) == after and all(words in after for words in ["445 cells", "3,665"])


def in_any_order(tab, address):
    """A browser loses and restores each canvas by itself, and drops what's drawn on it meanwhile."""
    tab.call("Page.enable")
    tab.call("Page.addScriptToEvaluateOnNewDocument", source=FIND_CANVASES)
    open_after(tab, address, 3)
    picture, count = tab.run("picture()"), tab.run("canvases.length")
    assert count >= 2
    for size in range(1, count + 1):
        for lost in itertools.permutations(range(count), size):
            for news, index in itertools.product(["contextlost", "contextrestored"], lost):
                tab.run(f"wipe({index}, '{news}')")
                time.sleep(0.05)
            expect_picture(tab, picture, f"after canvases {lost} were restored in that order")


# A browser gives up on a GPU that keeps crashing, so each of these has a new one.
for steps in [in_any_order, at_rest, during_slide]:
    with open_site(flags=SOFTWARE_GPU) as (tab, address):
        steps(tab, address)
