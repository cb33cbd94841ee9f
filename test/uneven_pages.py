#!/usr/bin/env python3
"""Checks that paging moves no button when one heap's page is taller than the next.

The difference could take away the scrollbar, which a page test doesn't have, or the room to scroll.
"""
import sys
from chromium import open_site

PLACES = 'JSON.stringify([...document.querySelectorAll(".toolbar > button")].map(it => it.getBoundingClientRect()))'
PAGE_HEIGHT = "document.querySelector('main').offsetHeight"

with open_site() as (tab, address):
    # The first window is too short for both pages, and the second only for the taller one.
    for height in [665, 685]:
        tab.resize(1366, height)
        tab.open_after(address, 9)
        tab.run('document.querySelector(".asks button:nth-child(3)").click()')
        tab.until('document.querySelector("#hint-status").innerText.startsWith("No safe throw")')
        tab.run("scrollTo(0, 1000)")
        places, taller = tab.run(PLACES), tab.run(PAGE_HEIGHT)
        tab.run("""document.querySelector('[aria-label="Go to the next heap"]').click()""")
        tab.expect("?heap=2", 10)
        assert taller > max(height, tab.run(PAGE_HEIGHT)), "the first page should be the taller"
        if tab.run(PLACES) != places:
            sys.exit(f"at a height of {height}, the buttons went from\n{places} to\n{tab.run(PLACES)}")
