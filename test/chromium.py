"""Drives Chromium through its debugging pipe, for the scripts that need more than a page test has."""
import contextlib, fcntl, functools, http.server, itertools, json, os, shutil, subprocess, sys
import tempfile, threading, time

CHROMIUM = os.environ.get("CHROME_PATH") or shutil.which("chromium")
SANDBOX_FLAGS = ["--no-sandbox"] if os.environ.get("STET_NO_BROWSER_SANDBOX") == "1" else []
THROWS = [(6, 13), (-14, 13), (7, 10), (0, 25), (-4, 18), (22, 8), (-21, 4), (12, 20), (-9, 21), (-22, 10)]


def skip(reason):
    with open(os.environ["SKIP_FILE"], "w") as file:
        file.write(reason)
    sys.exit(0)


def poll(read, is_right, complaint, seconds=40):
    """Returns what `read` gives once that's right. If it isn't in time, fails with the complaint about it."""
    deadline = time.monotonic() + seconds
    while not is_right(seen := read()):
        if time.monotonic() > deadline:
            sys.exit(complaint(seen))
        time.sleep(0.05)
    return seen


class Tab:
    def __init__(self, flags):
        (their_input, self.commands), (self.replies, their_output) = os.pipe(), os.pipe()
        theirs = [fcntl.fcntl(end, fcntl.F_DUPFD, 10) for end in (their_input, their_output)]
        self.browser = subprocess.Popen(
            [CHROMIUM, "--headless", "--remote-debugging-pipe", *flags, *SANDBOX_FLAGS],
            preexec_fn=lambda: (os.dup2(theirs[0], 3), os.dup2(theirs[1], 4)),
            close_fds=False,
            stderr=subprocess.DEVNULL,
        )
        for end in (their_input, their_output, *theirs):
            os.close(end)
        self.ids, self.unread, self.session = itertools.count(1), b"", {}
        target = self.call("Target.createTarget", url="about:blank")
        self.session = self.call("Target.attachToTarget", flatten=True, **target)

    def call(self, method, **params):
        command = {"id": next(self.ids), "method": method, "params": params, **self.session}
        os.write(self.commands, json.dumps(command).encode() + b"\0")
        while True:
            while b"\0" not in self.unread:
                self.unread += os.read(self.replies, 65536) or sys.exit("Chromium has gone")
            text, self.unread = self.unread.split(b"\0", 1)
            reply = json.loads(text)
            if reply.get("id") == command["id"]:
                return reply.get("result", {})

    def run(self, script):
        return self.call("Runtime.evaluate", expression=script).get("result", {}).get("value")

    def expect(self, query, pebbles):
        """Waits for the page at this query to be at rest with so many pebbles left."""
        script = """location.search + " " + document.querySelector("#pebbles-left").innerText
            + (document.querySelector("#scene").ariaBusy == "true" ? ", busy" : "")"""
        wanted = f"{query} {pebbles} {'pebble' if pebbles == 1 else 'pebbles'} left"
        poll(lambda: self.run(script), lambda shown: shown == wanted, lambda shown: f"expected {wanted!r}, and saw {shown!r}")

    def until(self, condition):
        poll(lambda: self.run(condition), bool, lambda _: f"this never came true: {condition}")

    def resize(self, width, height):
        self.call("Emulation.setDeviceMetricsOverride", width=width, height=height, deviceScaleFactor=1, mobile=False)

    def open_after(self, address, count):
        """Opens the first heap after so many of the throws in THROWS."""
        throws = [{"stance": "middle", "target": {"x": x, "y": y}} for x, y in THROWS[:count]]
        self.call("Page.navigate", url=address + "?heap=3")
        self.expect("?heap=3", 10)
        self.run(f"localStorage['game/1'] = JSON.stringify({json.dumps({'throws': throws})})")
        self.call("Page.navigate", url=address)
        self.expect("", 10 - count)

    def throw(self):
        self.run('document.querySelector("#scene").focus()')
        self.press("ArrowLeft", "ArrowLeft")
        self.press(" ", "Space")

    def press(self, key, code):
        for kind in ["keyDown", "keyUp"]:
            self.call("Input.dispatchKeyEvent", type=kind, key=key, code=code)


@contextlib.contextmanager
def open_site(files=http.server.SimpleHTTPRequestHandler, flags=()):
    """Serves the built site, and gives a blank tab in a new browser and the site's address."""
    if not CHROMIUM:
        skip("there's no Chromium")
    files = functools.partial(files, directory=os.environ["SITE"])
    server = http.server.ThreadingHTTPServer(("127.0.0.1", 0), files)
    threading.Thread(target=server.serve_forever, daemon=True).start()
    with tempfile.TemporaryDirectory(ignore_cleanup_errors=True) as profile:
        tab = Tab([f"--user-data-dir={profile}", *flags])
        try:
            yield tab, f"http://127.0.0.1:{server.server_port}/"
        finally:
            tab.browser.terminate()
            tab.browser.wait()
