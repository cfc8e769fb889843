"""Drives a real Chromium, since a scene's tab can't load a recording."""
import contextlib, json, os, select, shutil, subprocess, sys, time


@contextlib.contextmanager
def open_tab():
    path = os.environ.get("CHROME_PATH") or shutil.which("chromium") or shutil.which("google-chrome")
    if not path:
        with open(os.environ["SKIP_FILE"], "w") as reason:
            reason.write("Chromium isn't installed")
        sys.exit()

    # It takes commands on descriptor 3, and answers on 4.
    flags = "--headless --no-sandbox --mute-audio --no-proxy-server --disable-background-networking --window-size=1280,1100"
    command = f'exec "$0" {flags} --user-data-dir=profile --remote-debugging-pipe 3<&0 4>&1 >chromium.log 2>&1'
    browser = subprocess.Popen(["sh", "-c", command, path], stdin=subprocess.PIPE, stdout=subprocess.PIPE, bufsize=0)
    try:
        yield Tab(browser)
    finally:
        browser.terminate()
        browser.wait()


class Tab:
    def __init__(self, browser):
        self.browser, self.unread, self.sent, self.session = browser, b"", 0, {}
        target = self.send("Target.createTarget", url="about:blank")
        self.session = self.send("Target.attachToTarget", **target, flatten=True)

    def send(self, method, **params):
        self.sent += 1
        message = {"id": self.sent, "method": method, "params": params} | self.session
        self.browser.stdin.write(json.dumps(message).encode() + b"\0")
        while True:
            while b"\0" not in self.unread:
                assert select.select([self.browser.stdout], [], [], 60)[0], f"no answer to {method}"
                received = self.browser.stdout.read(1 << 16)
                assert received, "Chromium has ended"
                self.unread += received
            text, self.unread = self.unread.split(b"\0", 1)
            reply = json.loads(text)
            if reply.get("id") == self.sent:
                assert "error" not in reply, reply
                return reply["result"]

    def run(self, script):
        reply = self.send("Runtime.evaluate", expression=script, returnByValue=True, awaitPromise=True)
        assert "exceptionDetails" not in reply, reply
        return reply["result"].get("value")

    def texts(self, selector):
        return self.run(f"[...document.querySelectorAll({json.dumps(selector)})].map(it => it.innerText)")

    def wait_for(self, condition, seconds=20):
        deadline = time.monotonic() + seconds
        while not condition():
            assert time.monotonic() < deadline, f"it didn't happen, and the page shows {self.texts('body')}"
            time.sleep(0.02)

    def click(self, selector, index=0):
        """Clicks near its left edge."""
        x, y = self.run(f"""(it => {{
            it.scrollIntoView({{block: "center", behavior: "instant"}})
            const box = it.getBoundingClientRect()
            return [box.x + 5, box.y + box.height / 2]
        }})(document.querySelectorAll({json.dumps(selector)})[{index}])""")
        for kind in ["mousePressed", "mouseReleased"]:
            self.send("Input.dispatchMouseEvent", type=kind, x=x, y=y, button="left", clickCount=1)

    def choose_file(self, path):
        field = self.send("Runtime.evaluate", expression="document.querySelector('input[type=file]')")
        self.send("DOM.setFileInputFiles", files=[os.path.abspath(path)], objectId=field["result"]["objectId"])
