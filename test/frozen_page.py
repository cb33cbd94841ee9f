#!/usr/bin/env python3
"""Checks that Back finds the kept game even if the browser thaws the page as it was left.

It also leaves during a search for a hint, and keeps that search from loading.

A page test always loads the page afresh, and has no real workers, so this drives Chromium through
its debugging pipe.
"""
import fcntl, functools, http.server, itertools, json, os, shutil, subprocess, sys, tempfile
import threading, time

CHROMIUM = os.environ.get("CHROME_PATH") or shutil.which("chromium")
SANDBOX_FLAGS = ["--no-sandbox"] if os.environ.get("STET_NO_BROWSER_SANDBOX") == "1" else []


def skip(reason):
    with open(os.environ["SKIP_FILE"], "w") as file:
        file.write(reason)
    sys.exit(0)


class Tab:
    def __init__(self, profile):
        (their_input, self.commands), (self.replies, their_output) = os.pipe(), os.pipe()
        theirs = [fcntl.fcntl(end, fcntl.F_DUPFD, 10) for end in (their_input, their_output)]
        flags = ["--headless", "--remote-debugging-pipe", f"--user-data-dir={profile}"]
        self.browser = subprocess.Popen(
            [CHROMIUM, *flags, *SANDBOX_FLAGS],
            preexec_fn=lambda: (os.dup2(theirs[0], 3), os.dup2(theirs[1], 4)),
            close_fds=False,
            stderr=subprocess.DEVNULL,
        )
        for end in (their_input, their_output, *theirs):
            os.close(end)
        self.ids, self.unread, self.session = itertools.count(1), b"", {}
        target = self.call("Target.createTarget", url="about:blank")
        self.session = self.call("Target.attachToTarget", flatten=True, **target)

    def call(self, method, **params):
        command = {"id": next(self.ids), "method": method, "params": params, **self.session}
        os.write(self.commands, json.dumps(command).encode() + b"\0")
        while True:
            while b"\0" not in self.unread:
                self.unread += os.read(self.replies, 65536) or sys.exit("Chromium has gone")
            text, self.unread = self.unread.split(b"\0", 1)
            reply = json.loads(text)
            if reply.get("id") == command["id"]:
                return reply.get("result", {})

    def run(self, script):
        return self.call("Runtime.evaluate", expression=script).get("result", {}).get("value")

    def expect(self, query, pebbles):
        """Waits for the page at this query to be at rest with so many pebbles left."""
        deadline = time.monotonic() + 40
        while time.monotonic() < deadline:
            shown = self.run("""location.search + " " + document.querySelector("#pebbles-left").innerText
                + (document.querySelector("#scene").ariaBusy == "true" ? ", busy" : "")""")
            if shown == f"{query} {pebbles} pebbles left":
                return
            time.sleep(0.1)
        sys.exit(f"expected {pebbles} pebbles left at {query}, and saw {shown!r}")

    def ask(self, toy, then=""):
        """Asks about a toy, and returns what the page says once it has stopped looking."""
        self.run(f'document.querySelector(".asks button:nth-child({toy})").click(); {then}')
        deadline = time.monotonic() + 40
        while time.monotonic() < deadline:
            time.sleep(0.1)
            if "Looking" not in self.hints():
                return self.hints()
        sys.exit("the page is still looking")

    def hints(self):
        return self.run('["#hints-left", "#hint-status"].map(it => document.querySelector(it).innerText).join(". ")')

    def throw(self):
        self.run('document.querySelector("#scene").focus()')
        for key, code in [("ArrowLeft", "ArrowLeft"), (" ", "Space")]:
            for kind in ["keyDown", "keyUp"]:
                self.call("Input.dispatchKeyEvent", type=kind, key=key, code=code)


class Files(http.server.SimpleHTTPRequestHandler):
    has_wasm = False

    def do_GET(self):
        if self.path.endswith(".wasm") and not Files.has_wasm:
            return self.send_error(503)
        super().do_GET()


def check(said, start):
    if not said.startswith(start):
        sys.exit(f"expected {start!r}, and saw {said!r}")


def ask_for_hints(tab, address):
    tab.call("Page.navigate", url=address + "?heap=2")
    tab.expect("?heap=2", 10)
    check(tab.ask(1), "3 hints left. The page couldn’t look.")
    Files.has_wasm = True
    check(tab.ask(1), "2 hints left")

    # The event is sent by hand, so that it's sure to come before the answer.
    tab.ask(2, then='dispatchEvent(new PageTransitionEvent("pagehide", {persisted: true}))')
    time.sleep(2)
    check(tab.hints(), "2 hints left")


def play(tab, address):
    for query, pebbles in [("?heap=1", 10), ("?heap=01", 9)]:
        tab.call("Page.navigate", url=address + query)
        tab.expect(query, pebbles)
        tab.run("window.wasOpen = true")
        tab.throw()
        tab.expect(query, pebbles - 1)
    check(tab.ask(3), "2 hints left")
    tab.run("history.back()")
    tab.expect("?heap=1", 8)
    check(tab.hints(), "2 hints left")
    if not tab.run("window.wasOpen"):
        skip("this Chromium loaded the page afresh")


if not CHROMIUM:
    skip("there's no Chromium")
files = functools.partial(Files, directory=os.environ["SITE"])
server = http.server.ThreadingHTTPServer(("127.0.0.1", 0), files)
threading.Thread(target=server.serve_forever, daemon=True).start()
with tempfile.TemporaryDirectory(ignore_cleanup_errors=True) as profile:
    tab = Tab(profile)
    try:
        for steps in [ask_for_hints, play]:
            steps(tab, f"http://127.0.0.1:{server.server_port}/")
    finally:
        tab.browser.terminate()
        tab.browser.wait()
