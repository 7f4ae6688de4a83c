"""Drives the built page in Chromium, for what page tests can't do: a busy tab, and a killed browser."""
import functools
import http.server
import itertools
import json
import os
import queue
import shutil
import signal
import socket
import subprocess
import sys
import tempfile
import threading
import time

# These run in the page. A target is a control's whole label, or a CSS selector that begins with a dot.
HELPERS = """
const find = target => target.startsWith(".") ? document.querySelector(target)
  : [...document.querySelectorAll("button")].findLast(button =>
      (button.ariaLabel ?? button.textContent).trim() == target && !button.disabled)
const press = target => find(target).dispatchEvent(new MouseEvent("click", { bubbles: true }))
const texts = selector => [...document.querySelectorAll(selector)].map(it => it.textContent.trim())
"""


class QuietHandler(http.server.SimpleHTTPRequestHandler):
    def log_message(self, *_):
        pass


class Browser:
    """One profile, which begins with nothing saved and outlasts `kill`."""

    def __init__(self):
        names = [os.environ.get("CHROME_PATH", ""), "chromium", "chromium-browser", "google-chrome"]
        self.program = next(filter(None, map(shutil.which, names)), None)
        if not self.program:
            with open(os.environ["SKIP_FILE"], "w") as reason:
                reason.write("Chromium wasn't found")
            sys.exit(0)

    def __enter__(self):
        handler = functools.partial(QuietHandler, directory=os.environ["SITE"])
        self.server = http.server.ThreadingHTTPServer(("127.0.0.1", 0), handler)
        threading.Thread(target=self.server.serve_forever, daemon=True).start()
        self.address = f"http://127.0.0.1:{self.server.server_port}/"
        self.profile = tempfile.mkdtemp()
        self.start()
        return self

    def __exit__(self, *_):
        self.kill()
        self.server.shutdown()
        shutil.rmtree(self.profile, ignore_errors=True)

    def start(self):
        self.pipe, theirs = socket.socketpair()
        flags = ["--headless", "--no-sandbox", "--remote-debugging-pipe", "--window-size=1280,900"]
        self.process = subprocess.Popen(
            ["sh", "-c", 'exec "$@" 3<&0 4>&0', "sh", self.program, *flags, f"--user-data-dir={self.profile}"],
            stdin=theirs, stdout=subprocess.DEVNULL, stderr=subprocess.DEVNULL, start_new_session=True,
        )
        theirs.close()
        self.ids, self.replies = itertools.count(1), {}
        threading.Thread(target=self.listen, args=(self.pipe, self.replies), daemon=True).start()

    def kill(self):
        os.killpg(self.process.pid, signal.SIGKILL)
        self.process.wait()

    @staticmethod
    def listen(pipe, replies):
        unread = b""
        with pipe:
            try:
                while chunk := pipe.recv(1 << 20):
                    *messages, unread = (unread + chunk).split(b"\0")
                    for message in map(json.loads, messages):
                        if "id" in message:
                            replies.pop(message["id"]).put(message)
            except ConnectionResetError:
                pass  # The browser was killed.

    def send(self, method, session=None, **params):
        """Returns a function that waits for the result."""
        message = {"id": next(self.ids), "method": method, "params": params}
        reply = self.replies[message["id"]] = queue.Queue()
        self.pipe.sendall(json.dumps(message | ({"sessionId": session} if session else {})).encode() + b"\0")

        def result():
            answer = reply.get(timeout=120)
            assert "error" not in answer and "exceptionDetails" not in answer["result"], answer
            return answer["result"]

        return result


class Window:
    def __init__(self, browser, path=""):
        self.browser = browser
        self.target = browser.send("Target.createTarget", url="about:blank", newWindow=True)()["targetId"]
        self.session = browser.send("Target.attachToTarget", targetId=self.target, flatten=True)()["sessionId"]
        self.visit(path)

    def send(self, method, **params):
        return self.browser.send(method, self.session, **params)

    def visit(self, path=""):
        self.send("Page.navigate", url=self.browser.address + path)()
        if not path:
            self.expect("texts('.score dd').length", 2)

    def close(self):
        self.browser.send("Target.closeTarget", targetId=self.target)()

    def begin(self, script):
        """Runs a script without waiting for it, and returns a function that waits for its value."""
        result = self.send("Runtime.evaluate", expression=f"{{{HELPERS};{script}}}", returnByValue=True, awaitPromise=True)
        return lambda: result()["result"].get("value")

    def run(self, script):
        return self.begin(script)()

    def expect(self, script, wanted):
        """Fails unless the script comes to give this value."""
        deadline = time.monotonic() + 15
        while (shown := self.run(script)) != wanted:
            assert time.monotonic() < deadline, f"{script} gave {shown!r}, and not {wanted!r}"
            time.sleep(0.05)

    def begin_press(self, target):
        self.expect(f"find({target!r}) != null", True)
        return self.begin(f"press({target!r})")

    def press(self, *targets):
        for target in targets:
            self.begin_press(target)()

    def slow_down(self, times):
        self.send("Emulation.setCPUThrottlingRate", rate=times)()

    def type_batch(self, number):
        self.press("Batches", ".sheet-of-paper input")
        self.run("const field = document.querySelector('dialog input'); field.focus(); field.select()")
        self.send("Input.insertText", text=str(number))()

    def open_batch(self, number):
        self.type_batch(number)
        self.press("Open")
        self.expect_batch(number)

    def pack(self, inner, outer):
        self.press("Notebook", f".entry[aria-label^='{inner} in {outer}:']", "Hint", "Close her up")

    def expect_batch(self, number):
        self.expect("texts('.eyebrow')[0].split(' ')[1]", str(number))

    def expect_nests(self, *nests):
        self.expect("[...document.querySelectorAll('.nest')].map(it => it.ariaLabel).sort()", list(nests))

    def expect_fresh(self, dolls):
        self.expect("texts('#yours')", [str(dolls)])
        self.press("Notebook")
        self.expect("texts('.entry.untried').length", dolls * (dolls - 1) // 2)
        self.press("Close")

    def expect_sent(self, scores):
        """`scores` has the best score of each batch that the order book shows as sent."""
        self.press("Batches")
        listed = r"texts('.order').map(it => it.match(/(\d+).*sent in (\d+)/)?.slice(1).map(Number)).filter(Boolean)"
        self.expect(listed, [list(score) for score in sorted(scores.items())])
        self.press("Close")
