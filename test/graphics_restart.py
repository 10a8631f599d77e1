#!/usr/bin/env python3
"""Restarts Chromium's graphics process under the built page, and checks that the picture returns.

A page test can't wipe a canvas as that does, so this drives Chromium through DevTools.
That Chromium runs without its sandbox: see NO_SANDBOX.
"""
import contextlib
import functools
import http.server
import itertools
import json
import os
import select
import shutil
import subprocess
import tempfile
import threading
import time

CHROMIUM = os.environ.get("CHROME_PATH") or os.environ.get("CHROME") or next(
    filter(None, map(shutil.which, ["chromium", "chromium-browser", "google-chrome"])), None)

# This turns off Chromium's sandbox, which it can't have when it's run as root, as tests in a
# container often are. A page that exploited a bug in Chromium would get your permissions, so this
# one opens nothing but the built site, on the loopback address and with an empty profile.
NO_SANDBOX = ["--no-sandbox"]

# With these, canvases are kept by the graphics process even on a machine that has no GPU.
GRAPHICS = ["--use-angle=swiftshader", "--enable-unsafe-swiftshader", "--ignore-gpu-blocklist",
            "--enable-gpu-rasterization"]

FLAGS = ["--headless", "--remote-debugging-pipe", "--disable-background-networking", *NO_SANDBOX,
         *GRAPHICS]

PATIENCE = 60  # Seconds to wait for the browser, which may be on a busy machine.

# Each canvas's size, and the colors of a small copy. Reading the canvas itself would move it out of
# the graphics process.
PICTURE = """[...document.querySelectorAll("canvas")].map(canvas => {
  const pen = new OffscreenCanvas(39, 80).getContext("2d");
  pen.imageSmoothingQuality = "high";
  pen.drawImage(canvas, 0, 0, 39, 80);
  return {size: [canvas.width, canvas.height], colors: [...pen.getImageData(0, 0, 39, 80).data]};
})"""


class Tab:
    def __init__(self, commands, replies):
        self.commands, self.replies = commands, replies
        self.unread, self.sent, self.session = b"", 0, {}
        target = self.call("Target.createTarget", url="about:blank")
        self.session = self.call("Target.attachToTarget", flatten=True, **target)

    def call(self, method, **params):
        self.sent += 1
        session = {} if method.startswith("Browser.") else self.session
        message = {"id": self.sent, "method": method, "params": params, **session}
        os.write(self.commands, json.dumps(message).encode() + b"\0")
        while True:
            while b"\0" not in self.unread:
                assert select.select([self.replies], [], [], PATIENCE)[0], f"no reply to {method}"
                more = os.read(self.replies, 1 << 20)
                assert more, "Chromium has stopped"
                self.unread += more
            text, self.unread = self.unread.split(b"\0", 1)
            reply = json.loads(text)
            if reply.get("id") == self.sent:
                assert "error" not in reply, reply
                return reply["result"]

    def run(self, script):
        reply = self.call("Runtime.evaluate", expression=script, returnByValue=True,
                          awaitPromise=True)
        assert "exceptionDetails" not in reply, reply
        return reply["result"].get("value")

    def wait_until(self, script):
        deadline = time.monotonic() + PATIENCE
        while not self.run(script):
            assert time.monotonic() < deadline, f"this never came true: {script}"
            time.sleep(0.1)

    def wait_frames(self, count):
        for _ in range(count):
            self.run("new Promise(requestAnimationFrame)")

    def click_at(self, x, y):
        for kind in ["mousePressed", "mouseReleased"]:
            self.call("Input.dispatchMouseEvent", type=kind, x=x, y=y, button="left", clickCount=1)

    def press(self, label):
        button = (f"[...document.querySelectorAll('button')]"
                  f".find(it => it.textContent.trim() == {json.dumps(label)})")
        self.wait_until(f"!!{button}")
        self.run(f"{button}.click()")

    def send(self, word):
        self.call("Input.insertText", text=word)
        self.press("Send")

    def picture(self):
        self.wait_frames(3)
        return self.run(PICTURE)

    def restart_graphics(self):
        """Returns once the browser has wiped every canvas and handed it back."""
        self.run("""window.awaited = new Set(document.querySelectorAll("canvas"));
                    for (const canvas of awaited) {
                      canvas.addEventListener("contextrestored", () => awaited.delete(canvas));
                    }""")
        self.call("Browser.crashGpuProcess")
        self.wait_until("awaited.size == 0")


@contextlib.contextmanager
def parade_11(site, pixel_ratio):
    """Opens a browser of its own, since Chromium gives up on graphics that keep crashing."""
    (their_commands, commands), (replies, their_replies) = os.pipe(), os.pipe()
    with tempfile.TemporaryDirectory(ignore_cleanup_errors=True) as profile:
        browser = subprocess.Popen(
            ["sh", "-c", 'exec "$@" 3<&0 4>&1 </dev/null >/dev/null', "sh", CHROMIUM, *FLAGS,
             f"--user-data-dir={profile}"],
            stdin=their_commands, stdout=their_replies, stderr=subprocess.DEVNULL)
        os.close(their_commands)
        os.close(their_replies)
        try:
            tab = Tab(commands, replies)
            tab.call("Emulation.setDeviceMetricsOverride", width=390, height=800,
                     deviceScaleFactor=pixel_ratio, mobile=False)
            # The picture then holds still, so it can be compared.
            tab.call("Emulation.setEmulatedMedia",
                     features=[{"name": "prefers-reduced-motion", "value": "reduce"}])
            tab.call("Page.navigate", url=f"{site}/?parade=11")
            tab.wait_until("document.activeElement?.id == 'word'")
            yield tab
        finally:
            os.close(commands)  # Chromium closes when its pipe does.
            try:
                browser.wait(PATIENCE)
            finally:
                browser.kill()
                os.close(replies)


def check_restart(tab, where):
    before = tab.picture()
    assert before and all(any(canvas["colors"]) for canvas in before), f"{where}: nothing was drawn"
    tab.restart_graphics()
    for index, (was, now) in enumerate(zip(before, tab.picture(), strict=True)):
        changed = sum(a != b for a, b in zip(was["colors"], now["colors"]))
        assert now == was, f"{where}: canvas {index} came back with {changed} values changed"


def during_play(tab, where):
    tab.send("duck")
    check_restart(tab, where)
    tab.click_at(54, 170)  # The front ant.
    tab.wait_until("document.getElementById('word').value == 'a'")


def after_the_end(tab, where):
    for word in ["duck", "rag", "den"]:
        tab.send(word)
    for label in ["Finish", "Finish it"]:
        tab.press(label)
    tab.wait_until("!!document.getElementById('comparison')")
    check_restart(tab, f"{where}, on the results")
    for label in ["Watch the replay", "Pause the replay"]:
        tab.press(label)
    check_restart(tab, f"{where}, in a replay")


class Files(http.server.SimpleHTTPRequestHandler):
    def log_message(self, *_):
        pass


def main():
    if CHROMIUM is None:
        with open(os.environ["SKIP_FILE"], "w") as reason:
            reason.write("Chromium wasn't found.")
        return

    files = functools.partial(Files, directory=os.environ["SITE"])
    server = http.server.ThreadingHTTPServer(("127.0.0.1", 0), files)
    threading.Thread(target=server.serve_forever, daemon=True).start()
    for check, pixel_ratio in itertools.product([during_play, after_the_end], [1, 2]):
        with parade_11(f"http://127.0.0.1:{server.server_port}", pixel_ratio) as tab:
            check(tab, f"{check.__name__} at {pixel_ratio}x")


main()
