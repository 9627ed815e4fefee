"""The built site in a real Chromium, for what a page test can't do, such as kill it or print."""
import http.server
import json
import os
import shutil
import signal
import subprocess
import tempfile
import threading
import time


def serve():
    """Serves the built site until the script ends, and returns its address."""

    class Handler(http.server.SimpleHTTPRequestHandler):
        def __init__(self, *arguments):
            super().__init__(*arguments, directory=os.environ["SITE"])

        def log_message(self, *_):
            pass

    server = http.server.ThreadingHTTPServer(("127.0.0.1", 0), Handler)
    threading.Thread(target=server.serve_forever, daemon=True).start()
    return f"http://127.0.0.1:{server.server_port}/"


class Browser:
    """One tab, in a profile of its own that lasts as long as the `with` does."""

    def __enter__(self):
        self.profile = tempfile.mkdtemp()
        self.start()
        return self

    def __exit__(self, *_):
        self.kill()
        shutil.rmtree(self.profile, ignore_errors=True)

    def start(self):
        program = os.environ.get("CHROME") or os.environ.get("CHROME_PATH") or "chromium"
        self.process = subprocess.Popen(
            # Chromium reads its commands from descriptor 3, and answers on 4.
            ["sh", "-c", 'exec "$@" 3<&0 4>&1 </dev/null >/dev/null', "sh", program]
            + ["--headless", "--no-sandbox", "--disable-background-networking", "--no-first-run"]
            + ["--remote-debugging-pipe", f"--user-data-dir={self.profile}", "about:blank"],
            stdin=subprocess.PIPE,
            stdout=subprocess.PIPE,
            stderr=subprocess.DEVNULL,
            start_new_session=True,
        )
        self.unread, self.calls, self.session = b"", 0, {}
        tab = self.call("Target.createTarget", url="about:blank")
        self.session = self.call("Target.attachToTarget", flatten=True, **tab)
        self.resize(1440, 900)

    def kill(self):
        """Ends all its processes at once, as a crash would."""
        os.killpg(self.process.pid, signal.SIGKILL)
        self.process.wait()

    def call(self, method, **params):
        self.calls += 1
        command = {"id": self.calls, "method": method, "params": params, **self.session}
        self.process.stdin.write(json.dumps(command).encode() + b"\0")
        self.process.stdin.flush()
        while True:
            while b"\0" not in self.unread:
                piece = self.process.stdout.read1(1 << 20)
                assert piece, "Chromium has stopped"
                self.unread += piece
            message, self.unread = self.unread.split(b"\0", 1)
            reply = json.loads(message)
            if reply.get("id") == self.calls:
                assert "error" not in reply, reply
                return reply["result"]

    def run(self, code):
        reply = self.call("Runtime.evaluate", expression=code, returnByValue=True, awaitPromise=True)
        assert "exceptionDetails" not in reply, reply
        return reply["result"].get("value")

    def settle(self):
        self.run("new Promise(done => requestAnimationFrame(() => requestAnimationFrame(done)))")

    def resize(self, width, height):
        size = {"width": width, "height": height, "deviceScaleFactor": 1, "mobile": False}
        self.call("Emulation.setDeviceMetricsOverride", **size)

    def visit(self, address):
        self.call("Page.navigate", url=address)
        expect_soon(lambda: self.texts(".top-bar h1"), ["Critique"])
        self.settle()

    def texts(self, selector):
        matches = f"[...document.querySelectorAll({json.dumps(selector)})]"
        return self.run(f"{matches}.map(match => match.textContent.trim())")

    def click(self, name):
        """Clicks the control that has this label, or else the first whose words start with it."""
        self.click_on(f"""
          const name = {json.dumps(name)}
          const controls = [...document.querySelectorAll("button, input, [role=tab]")]
          return controls.find(it => it.ariaLabel == name)
            ?? controls.find(it => it.textContent.trim().startsWith(name))
        """)

    def click_on(self, finder):
        """`finder` is the body of a function that returns the element."""
        box = self.run(f"""{{
          const element = (() => {{ {finder} }})()
          element?.scrollIntoView({{ block: "nearest" }})
          element?.getBoundingClientRect().toJSON()
        }}""")
        assert box, f"nothing was found by {finder}"
        middle = {"x": box["x"] + box["width"] / 2, "y": box["y"] + box["height"] / 2}
        for kind in ["mouseMoved", "mousePressed", "mouseReleased"]:
            self.call("Input.dispatchMouseEvent", type=kind, button="left", clickCount=1, **middle)
        self.settle()

    def type(self, text):
        self.call("Input.insertText", text=text)
        self.settle()


def expect_soon(look, expected):
    deadline = time.monotonic() + 20
    while (seen := look()) != expected:
        assert time.monotonic() < deadline, f"expected {expected}, but saw {seen}"
        time.sleep(0.05)
