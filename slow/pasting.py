#!/usr/bin/env python3
"""Times long logs on the built page, pasted with Ctrl+V and dropped as files.

A page test's clock is simulated, so this drives Chromium itself. It takes a few minutes:

    stet build && slow/pasting.py
"""
import fcntl, functools, http.server, json, os, subprocess, tempfile, threading, time

SITE = os.environ.get("SITE", "site/tmp/site")


class Files(http.server.SimpleHTTPRequestHandler):
    def translate_path(self, path):
        return log.name if path == "/log" else super().translate_path(path)

    def log_message(self, *_):
        pass


class Tab:
    """The page in a Chromium of its own, with the log on the clipboard and the dialog open."""

    def __enter__(self):
        (commands, send), (replies, answer) = os.pipe(), os.pipe()
        ends = [fcntl.fcntl(end, fcntl.F_DUPFD, 10) for end in (commands, answer)]
        self.profile = tempfile.TemporaryDirectory(ignore_cleanup_errors=True)
        self.browser = subprocess.Popen(
            [os.environ.get("CHROME_PATH", "chromium"), "--headless", "--no-sandbox",
             "--remote-debugging-pipe", f"--user-data-dir={self.profile.name}"],
            preexec_fn=lambda: (os.dup2(ends[0], 3), os.dup2(ends[1], 4)),
            close_fds=False, stderr=subprocess.DEVNULL)
        self.send, self.replies, self.unread, self.session = send, replies, b"", {}
        self.call("Browser.grantPermissions", permissions=["clipboardReadWrite", "clipboardSanitizedWrite"])
        target = self.call("Target.createTarget", url=f"http://127.0.0.1:{server.server_port}/")
        self.session = self.call("Target.attachToTarget", flatten=True, **target)
        self.call("Emulation.setFocusEmulationEnabled", enabled=True)
        self.wait_for("document.querySelector('.totals')")
        self.run("fetch('/log').then(it => it.text()).then(it => navigator.clipboard.writeText(it))")
        self.click("Paste a log")
        return self

    def __exit__(self, *_):
        self.browser.terminate()
        self.browser.wait()

    def call(self, method, **params):
        os.write(self.send, json.dumps(dict(id=1, method=method, params=params, **self.session)).encode() + b"\0")
        while True:
            while b"\0" not in self.unread:
                self.unread += os.read(self.replies, 65536)
            message, self.unread = self.unread.split(b"\0", 1)
            reply = json.loads(message)
            assert "error" not in reply and reply.get("method") != "Inspector.targetCrashed", reply
            if "id" in reply:
                return reply["result"]

    def run(self, code):
        reply = self.call("Runtime.evaluate", expression=code, awaitPromise=True)
        assert "exceptionDetails" not in reply, reply
        return reply["result"].get("value")

    def wait_for(self, condition):
        deadline = time.monotonic() + 300
        while not self.run(f"Boolean({condition})"):
            assert time.monotonic() < deadline, condition
            time.sleep(0.02)
        self.run("new Promise(drawn => requestAnimationFrame(() => requestAnimationFrame(drawn)))")

    def click(self, label):
        self.run(f"[...document.querySelectorAll('button')].find(it => it.innerText.trim() == '{label}').click()")
        self.wait_for("true")

    def paste(self):
        self.call("Input.dispatchKeyEvent", type="keyDown", key="v", modifiers=2, commands=["paste"])
        self.wait_for("true")

    def drop(self):
        x, y = (self.run(f"document.querySelector('dialog h2').getBoundingClientRect().{axis} + 5") for axis in "xy")
        for step in ("dragEnter", "dragOver", "drop"):
            self.call("Input.dispatchDragEvent", type=step, x=x, y=y,
                      data=dict(items=[], files=[log.name], dragOperationsMask=1))
        self.wait_for("!document.querySelector('.log-dialog')")

    def totals(self):
        return self.run("document.querySelector('.totals').innerText")


def seconds(step, *args):
    start = time.monotonic()
    step(*args)
    return time.monotonic() - start


server = http.server.ThreadingHTTPServer(("127.0.0.1", 0), functools.partial(Files, directory=SITE))
threading.Thread(target=server.serve_forever, daemon=True).start()

# Ten minutes of four players, and then the largest log.
for players, ticks in [("ABCD", 36_000), ("ABCDEFGH", 107_990)]:
    with tempfile.NamedTemporaryFile("w") as log:
        log.write("rate 50\n")
        log.writelines(
            f"{tick} {sender} {receiver} {'B' if tick // 10 % 2 else 'A+Left'} {20 * tick + 70}\n"
            for tick in range(ticks) for sender in players for receiver in players if sender != receiver)
        log.flush()
        with Tab() as tab:
            dropped, totals = seconds(tab.drop), tab.totals()
        with Tab() as tab:
            pasted = seconds(tab.paste) + seconds(tab.click, "Rebuild the match")
            reopened = seconds(tab.click, "Paste a log")
            print(f"{len(players)} players: file {dropped:.1f} s, paste {pasted:.1f} s, dialog {reopened:.1f} s")
            assert tab.totals() == totals and pasted <= 2 * dropped and reopened <= 1
