"""Drives the built site in Chromium, for what a page test's browser can't be made to do."""
import functools
import http.server
import json
import os
import shutil
import subprocess
import tempfile
import threading
import time


class CallError(Exception):
    pass


class QuietHandler(http.server.SimpleHTTPRequestHandler):
    def log_message(self, *args):
        pass


class Browser:
    """A Chromium with an empty profile, and a server for the site that SITE names."""

    def __enter__(self):
        handler = functools.partial(QuietHandler, directory=os.environ["SITE"])
        self.server = http.server.ThreadingHTTPServer(("127.0.0.1", 0), handler)
        threading.Thread(target=self.server.serve_forever, daemon=True).start()
        self.url = f"http://127.0.0.1:{self.server.server_port}/"

        # Chromium reads its commands from descriptor 3, and answers on 4.
        self.profile = tempfile.mkdtemp()
        self.process = subprocess.Popen(
            ["sh", "-c", 'exec "$@" 3<&0 4>&1 </dev/null >/dev/null 2>&1', "sh",
             os.environ.get("CHROME_PATH", "chromium"), "--headless", "--no-sandbox",
             "--remote-debugging-pipe", f"--user-data-dir={self.profile}"],
            stdin=subprocess.PIPE, stdout=subprocess.PIPE)
        self.unread = b""
        self.last_id = 0
        return self

    def __exit__(self, *error):
        self.process.terminate()
        self.process.wait()
        self.server.shutdown()
        shutil.rmtree(self.profile, ignore_errors=True)

    def call(self, method, session=None, **params):
        self.last_id += 1
        command = {"id": self.last_id, "method": method, "params": params}
        if session:
            command["sessionId"] = session
        self.process.stdin.write(json.dumps(command).encode() + b"\0")
        self.process.stdin.flush()
        while (message := self.next_message()).get("id") != self.last_id:
            pass
        if "error" in message:
            raise CallError(message["error"])
        return message["result"]

    def next_message(self):
        while b"\0" not in self.unread:
            chunk = self.process.stdout.read1()
            assert chunk, "Chromium has ended"
            self.unread += chunk
        message, self.unread = self.unread.split(b"\0", 1)
        return json.loads(message)


class Tab:
    """A tab that runs the script `first` before each page, and has opened `address`."""

    def __init__(self, browser, address, first=""):
        self.browser = browser
        self.target = browser.call("Target.createTarget", url="about:blank", newWindow=True)
        self.session = browser.call("Target.attachToTarget", flatten=True, **self.target)["sessionId"]
        self.call("Page.enable")
        self.call("Page.addScriptToEvaluateOnNewDocument", source=first)
        self.load(lambda: self.call("Page.navigate", url=browser.url + address))

    def call(self, method, **params):
        return self.browser.call(method, self.session, **params)

    def close(self):
        self.browser.call("Target.closeTarget", **self.target)

    def run(self, script):
        reply = self.call("Runtime.evaluate", expression=script, awaitPromise=True, returnByValue=True)
        assert "exceptionDetails" not in reply, (script, reply)
        return reply["result"].get("value")

    def load(self, start):
        """Calls `start`, and waits until the page that it leads to has tried to read the diary."""
        self.run("window.isLeft = true")
        start()
        self.wait_until("!window.isLeft && document.querySelector('main')?.children.length > 0")

    def wait_until(self, condition):
        deadline = time.monotonic() + 30
        while not self.is_true(condition):
            assert time.monotonic() < deadline, f"Never true: {condition}\nThe page shows: {self.text()}"
            time.sleep(0.02)

    def is_true(self, condition):
        try:
            return self.run(condition)
        except CallError:
            return False  # The tab is between two pages.

    def wait_for_text(self, text):
        self.wait_until(f"document.body.innerText.includes({json.dumps(text)})")

    def text(self):
        return " | ".join(self.run("document.body.innerText").split("\n"))

    def click(self, label):
        self.run(f"""[...document.querySelectorAll('button, a')]
            .find(it => it.innerText.trim() == {json.dumps(label)}).click()""")

    def type(self, selector, text):
        self.run(f"document.querySelector({json.dumps(selector)}).focus()")
        self.call("Input.insertText", text=text)

    def choose_file(self, text):
        self.run(f"""{{
            const chosen = new DataTransfer(), field = document.querySelector('input[type=file]')
            chosen.items.add(new File([{json.dumps(text)}], 'diary.json', {{ type: 'application/json' }}))
            field.files = chosen.files
            field.dispatchEvent(new Event('change', {{ bubbles: true }}))
        }}""")
