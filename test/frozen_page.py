#!/usr/bin/env python3
"""Checks that Back finds the kept game even if the browser thaws the page as it was left.

It also leaves during a search for a hint, and keeps that search from loading.

A page test always loads the page afresh, and has no real workers, so this drives Chromium through
its debugging pipe.
"""
import http.server, sys, time
from chromium import open_site, poll, skip


def ask(tab, toy, then=""):
    """Asks about a toy, and returns what the page says once it has stopped looking."""
    tab.run(f'document.querySelector(".asks button:nth-child({toy})").click(); {then}')
    time.sleep(0.1)  # The page needs a moment to say that it's looking.
    return poll(lambda: hints(tab), lambda said: "Looking" not in said, lambda _: "the page is still looking")


def hints(tab):
    return tab.run('["#hints-left", "#hint-status"].map(it => document.querySelector(it).innerText).join(". ")')


class Files(http.server.SimpleHTTPRequestHandler):
    has_wasm = False

    def do_GET(self):
        if self.path.endswith(".wasm") and not Files.has_wasm:
            return self.send_error(503)
        super().do_GET()


def check(said, start):
    if not said.startswith(start):
        sys.exit(f"expected {start!r}, and saw {said!r}")


def ask_for_hints(tab, address):
    tab.call("Page.navigate", url=address + "?heap=2")
    tab.expect("?heap=2", 10)
    check(ask(tab, 1), "3 hints left. The page couldn’t look.")
    Files.has_wasm = True
    check(ask(tab, 1), "2 hints left")

    # The event is sent by hand, so that it's sure to come before the answer.
    ask(tab, 2, then='dispatchEvent(new PageTransitionEvent("pagehide", {persisted: true}))')
    time.sleep(2)
    check(hints(tab), "2 hints left")


def play(tab, address):
    for query, pebbles in [("?heap=1", 10), ("?heap=01", 9)]:
        tab.call("Page.navigate", url=address + query)
        tab.expect(query, pebbles)
        tab.run("window.wasOpen = true")
        tab.throw()
        tab.expect(query, pebbles - 1)
    check(ask(tab, 3), "2 hints left")
    tab.run("history.back()")
    tab.expect("?heap=1", 8)
    check(hints(tab), "2 hints left")
    if not tab.run("window.wasOpen"):
        skip("this Chromium loaded the page afresh")


with open_site(Files) as (tab, address):
    for steps in [ask_for_hints, play]:
        steps(tab, address)
