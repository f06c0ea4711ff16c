"""Drives the built site in Chromium, on the real clock, which a page test doesn't have."""
import contextlib
import csv
import functools
import http.server
import json
import os
import select
import shutil
import signal
import subprocess
import sys
import tempfile
import threading
import time

# README.md promises an answer within this many seconds.
PATIENCE = 10


class QuietHandler(http.server.SimpleHTTPRequestHandler):
    def log_message(self, *_):
        pass


class Tab:
    def __init__(self, chromium, folder, address):
        self.chromium, self.folder = chromium, folder
        self.calls, self.unread, self.session = 0, b"", None
        self.deadline = time.monotonic() + 60
        target = self.call("Target.createTarget", url=address)["targetId"]
        self.session = self.call("Target.attachToTarget", targetId=target, flatten=True)["sessionId"]
        self.wait_for("document.querySelector('.summary')")

    def call(self, method, **params):
        self.calls += 1
        message = {"id": self.calls, "method": method, "params": params}
        if self.session:
            message["sessionId"] = self.session
        self.chromium.stdin.write(json.dumps(message).encode() + b"\0")
        self.chromium.stdin.flush()
        while True:
            while b"\0" not in self.unread:
                left = self.deadline - time.monotonic()
                is_ready = left > 0 and select.select([self.chromium.stdout], [], [], left)[0]
                assert is_ready, "the page didn't answer in time"
                self.unread += os.read(self.chromium.stdout.fileno(), 1 << 20)
            line, self.unread = self.unread.split(b"\0", 1)
            reply = json.loads(line)
            if reply.get("id") == self.calls:
                return reply.get("result", {})

    def run(self, code, by_value=True):
        reply = self.call("Runtime.evaluate", expression=code, awaitPromise=True, returnByValue=by_value)
        assert "exceptionDetails" not in reply, reply
        return reply.get("result", {}).get("value" if by_value else "objectId")

    def wait_for(self, condition):
        while not self.run(f"!!({condition})"):
            time.sleep(0.02)

    @contextlib.contextmanager
    def step(self, name):
        """Fails unless the step, and drawing what it did, are over in time."""
        print(f"{name}:", end=" ", flush=True)
        start = time.monotonic()
        self.deadline = start + PATIENCE
        yield
        self.run("new Promise(done => requestAnimationFrame(() => setTimeout(done)))")
        print(f"{time.monotonic() - start:.1f} s")
        self.deadline = time.monotonic() + PATIENCE

    def open_csv(self, title, lines):
        path = os.path.join(self.folder, f"{title}.csv")
        with open(path, "w", newline="") as file:
            csv.writer(file).writerows(lines)
        with self.step(f"Open {title}"):
            field = self.run("document.querySelector('input[type=file]')", by_value=False)
            self.call("DOM.setFileInputFiles", objectId=field, files=[path])
            self.wait_for(
                "document.querySelector('dialog[open]')?.querySelector('button:last-of-type').click(),"
                f"document.querySelector('input.title').value == {json.dumps(title)}"
            )

    def click(self, label):
        with self.step(label):
            self.run(
                "[...document.querySelectorAll('button')]"
                f".find(it => (it.ariaLabel ?? it.textContent) == {json.dumps(label)}).click()"
            )

    def type(self, selector, text):
        with self.step(f"Type {text}"):
            self.run(f"document.querySelector({json.dumps(selector)}).select()")
            self.call("Input.insertText", text=text)

    def reload(self):
        with self.step("Reload"):
            self.run("window.isStale = true")
            self.call("Page.reload")
            self.wait_for("!window.isStale && document.querySelector('.summary')")

    def texts(self, selector):
        return self.run(f"[...document.querySelectorAll({json.dumps(selector)})].map(it => it.textContent)")

    def saved_rows(self):
        saved = json.loads(self.run("localStorage.getItem('decision-table')"))
        return [row["cells"] + [row["outcome"]] for row in saved["rows"]]

    def summary(self):
        return " ".join(self.texts(".summary :is(h2, dd, .hint)"))


def expect(found, wanted):
    assert found == wanted, f"found {found!r}, and not {wanted!r}"


@contextlib.contextmanager
def open_tab():
    names = [os.environ.get("CHROME_PATH", ""), "chromium", "chromium-browser", "google-chrome"]
    program = next(filter(shutil.which, names), None) or sys.exit("Chromium wasn't found.")
    handler = functools.partial(QuietHandler, directory=os.environ["SITE"])
    server = http.server.ThreadingHTTPServer(("127.0.0.1", 0), handler)
    threading.Thread(target=server.serve_forever, daemon=True).start()
    with tempfile.TemporaryDirectory(ignore_cleanup_errors=True) as folder:
        # Chromium takes its orders on descriptor 3, and replies on 4.
        chromium = subprocess.Popen(
            ["sh", "-c", 'exec "$0" "$@" 3<&0 4>&1 >/dev/null 2>&1', program, "--headless"]
            + ["--no-sandbox", "--remote-debugging-pipe", f"--user-data-dir={folder}/profile"],
            stdin=subprocess.PIPE,
            stdout=subprocess.PIPE,
            start_new_session=True,
        )
        try:
            yield Tab(chromium, folder, f"http://127.0.0.1:{server.server_port}/")
        finally:
            os.killpg(chromium.pid, signal.SIGKILL)
            chromium.wait()
