#!/usr/bin/env python3
"""Restarts Chromium's graphics under the built page, which a page test can't do."""
import contextlib, functools, http.server, json, os, shutil, subprocess, sys, tempfile, threading, time

# These give a machine with no GPU accelerated canvases, which are the ones that can be lost.
FLAGS = """--headless --no-sandbox --remote-debugging-pipe --window-size=1100,600
--force-prefers-reduced-motion --use-angle=swiftshader --enable-unsafe-swiftshader
--ignore-gpu-blocklist --enable-gpu --enable-gpu-rasterization""".split()

# The pixels of each canvas, over black. Reading a canvas itself would take it off the GPU.
PICTURES = """[...document.querySelectorAll("canvas")].map(canvas => {
  const { width, height } = canvas
  const pen = new OffscreenCanvas(width, height).getContext("2d", { willReadFrequently: true })
  pen.fillRect(0, 0, width, height)
  pen.drawImage(canvas, 0, 0)
  return pen.getImageData(0, 0, width, height).data
})"""

# Whether each canvas is as it was. The GPU may round a few pixels differently, by about 3 in 255.
ARE_SAME = PICTURES + """.map((pixels, i) =>
  pixels.length == before[i]?.length && pixels.every((n, at) => Math.abs(n - before[i][at]) <= 16)
)"""

ARE_PAINTED = "before.map(pixels => pixels.some((n, at) => at % 4 < 3 && n > 100))"

GAME = "[document.body.innerText, localStorage.diary]"


def skip(reason):
    with open(os.environ["SKIP_FILE"], "w") as file:
        file.write(reason)
    sys.exit(0)


def becomes_true(condition, seconds=90):
    deadline = time.monotonic() + seconds
    while not condition():
        if time.monotonic() > deadline:
            return False
        time.sleep(0.1)
    return True


class Tab:
    def __init__(self, browser):
        self.browser, self.calls = browser, 0
        target = self.call("Target.createTarget", url=f"http://127.0.0.1:{server.server_port}/")
        self.session = self.call("Target.attachToTarget", flatten=True, **target)

    def call(self, method, session={}, **params):
        self.calls += 1
        request = {"id": self.calls, "method": method, "params": params, **session}
        self.browser.stdin.write(json.dumps(request).encode() + b"\0")
        self.browser.stdin.flush()
        while True:
            reply = json.loads(b"".join(iter(self.read_byte, b"\0")))
            if reply.get("id") == self.calls:
                assert "result" in reply, reply
                return reply["result"]

    def read_byte(self):
        return self.browser.stdout.read(1) or sys.exit("Chromium has gone.")

    def run(self, code):
        result = self.call("Runtime.evaluate", self.session, expression=code, returnByValue=True)
        assert "exceptionDetails" not in result, result
        return result["result"].get("value")

    def wait_for(self, selector):
        element = f"document.querySelector({json.dumps(selector)})"
        assert becomes_true(lambda: self.run(f"!!{element}")), f"There's no {selector}."
        return element

    def click(self, selector):
        self.run(f"{self.wait_for(selector + ':enabled')}.click()")

    def dot(self, dish, numbers):
        for groove, number in enumerate(numbers):
            self.click(f"[aria-label='Bottle {number}']")
            self.click(f"#inlet-{dish}-{groove}")
            self.wait_for(f"#inlet-{dish}-{groove}.dotted")

    def expect_to_outlast_restart(self, canvases):
        every = [True] * canvases

        def is_still():
            self.run(f"void (window.before = {PICTURES})")
            time.sleep(1)
            return self.run(ARE_PAINTED) == every == self.run(ARE_SAME)

        assert becomes_true(is_still), "The pictures never came to rest."
        game = self.run(GAME)
        self.run("window.lost = 0; addEventListener('contextlost', () => lost++, true)")
        self.call("Browser.crashGpuProcess")
        if not becomes_true(lambda: self.run("lost") > 0):
            skip("This Chromium's canvases aren't accelerated, so it can't lose them.")

        is_back = becomes_true(lambda: self.run(ARE_SAME) == every)
        assert is_back, f"Not every picture came back: {self.run(ARE_SAME)}"
        assert self.run(GAME) == game


# Each scene gets its own browser, since Chromium gives up on a GPU that keeps crashing.
@contextlib.contextmanager
def open_game():
    chromium = os.environ.get("CHROME_PATH") or shutil.which("chromium") or skip("No Chromium.")
    with tempfile.TemporaryDirectory(ignore_cleanup_errors=True) as profile:
        # Chromium reads commands from descriptor 3, and answers on 4.
        launch = ["sh", "-c", 'exec "$@" 3<&0 4>&1 </dev/null >/dev/null 2>&1', "sh", chromium]
        command = launch + FLAGS + [f"--user-data-dir={profile}"]
        with subprocess.Popen(command, stdin=subprocess.PIPE, stdout=subprocess.PIPE) as browser:
            try:
                yield Tab(browser)
            finally:
                browser.terminate()


class Site(http.server.SimpleHTTPRequestHandler):
    def log_message(self, *_):
        pass


site = functools.partial(Site, directory=os.environ["SITE"])
server = http.server.ThreadingHTTPServer(("127.0.0.1", 0), site)
threading.Thread(target=server.serve_forever, daemon=True).start()

with open_game() as tab:
    tab.dot(0, [1, 5])

    # It may happen more than once.
    for _ in range(2):
        tab.expect_to_outlast_restart(canvases=3)

    assert "At worst 14,400 ways left." in tab.run(GAME)[0]

# Every canvas on the page is compared, so these cover the drops and a rehearsal as well as the glass.
with open_game() as tab:
    tab.dot(0, [1, 5])
    tab.click("[aria-label='Release the west pane']")
    tab.click("#dish-0")
    tab.expect_to_outlast_restart(canvases=6)

with open_game() as tab:
    tab.dot(0, [1, 5])
    tab.click("[aria-label='Release the west pane']")
    for bottle in range(8):
        tab.click(f".square:nth-of-type({9 * bottle + 1})")
    tab.click("#hand-in")
    tab.click("dialog .primary")
    tab.wait_for("#verdict")
    tab.expect_to_outlast_restart(canvases=4)
