"""Opens the built site in Chromium, for checks of its pixels, which a page test can't see."""
import base64, contextlib, functools, http.server, json, os, shutil, struct, subprocess
import tempfile, threading, time, zlib


def find():
    named = os.environ.get("CHROME") or os.environ.get("CHROME_PATH")
    return named or shutil.which("chromium") or shutil.which("google-chrome")


class QuietFiles(http.server.SimpleHTTPRequestHandler):
    def log_message(self, *_):
        pass


@contextlib.contextmanager
def open_tab(site):
    files = functools.partial(QuietFiles, directory=site)
    server = http.server.ThreadingHTTPServer(("127.0.0.1", 0), files)
    threading.Thread(target=server.serve_forever, daemon=True).start()
    with tempfile.TemporaryDirectory(ignore_cleanup_errors=True) as profile:
        flags = ["--headless", "--remote-debugging-pipe", f"--user-data-dir={profile}"]
        flags += ["--disable-background-networking", "--disable-lcd-text", "--hide-scrollbars"]
        flags += ["--disable-gpu", "--disable-frame-rate-limit"]  # These make screenshots quicker.
        if os.geteuid() == 0:
            flags.append("--no-sandbox")  # Chromium won't start as root without this.

        # It takes commands on descriptor 3, and answers on 4.
        command = ["sh", "-c", 'exec "$@" 3<&0 4>&1 >/dev/null 2>&1', "sh", find(), *flags]
        with subprocess.Popen(command, stdin=subprocess.PIPE, stdout=subprocess.PIPE) as browser:
            try:
                yield Tab(browser, f"http://127.0.0.1:{server.server_port}/")
            finally:
                browser.terminate()
                server.shutdown()


class Tab:
    def __init__(self, browser, home):
        self.browser, self.home = browser, home
        self.sent, self.unread, self.session = 0, b"", {}
        target = self.call("Target.createTarget", url="about:blank")
        self.session = self.call("Target.attachToTarget", flatten=True, **target)

    def call(self, method, **params):
        self.sent += 1
        message = {"id": self.sent, "method": method, "params": params, **self.session}
        self.browser.stdin.write(json.dumps(message).encode() + b"\0")
        self.browser.stdin.flush()
        while True:
            while b"\0" not in self.unread:
                more = self.browser.stdout.read1()
                assert more, "Chromium has stopped"
                self.unread += more
            text, self.unread = self.unread.split(b"\0", 1)
            reply = json.loads(text)
            if reply.get("id") == self.sent:
                assert "result" in reply, reply
                return reply["result"]

    def run(self, script):
        reply = self.call("Runtime.evaluate", expression=script, returnByValue=True, awaitPromise=True)
        assert "exceptionDetails" not in reply, reply
        return reply["result"].get("value")

    def visit(self, query, scheme, forced, width=1280, height=4000):
        """The window is tall enough to show the whole page."""
        self.call("Emulation.setDeviceMetricsOverride", width=width, height=height, deviceScaleFactor=1, mobile=False)
        media = {"prefers-color-scheme": scheme, "forced-colors": "active" if forced else "none"}
        self.call("Emulation.setEmulatedMedia", features=[{"name": k, "value": v} for k, v in media.items()])
        self.call("Page.navigate", url=self.home + query)
        for _ in range(600):
            if self.run("!!document.querySelector('.treaty')"):
                return
            time.sleep(0.1)
        raise TimeoutError("the page didn't appear")

    def png(self, x, y, width, height):
        clip = {"x": x, "y": y, "width": width, "height": height, "scale": 1}
        return base64.b64decode(self.call("Page.captureScreenshot", clip=clip, optimizeForSpeed=True)["data"])

    def pixels(self, *box):
        """Each pixel's red, green and blue, a row after another."""
        return decode(self.png(*box))


def decode(png):
    width, height, _, kind = struct.unpack(">IIBB", png[16:26])
    at, packed = 8, b""
    while at < len(png):
        size, name = struct.unpack(">I4s", png[at:at + 8])
        if name == b"IDAT":
            packed += png[at + 8:at + 8 + size]
        at += size + 12

    step = {2: 3, 6: 4}[kind]
    raw, length = zlib.decompress(packed), width * step
    pixels, above = [], bytes(length)
    for start in range(0, height * (length + 1), length + 1):
        # A quick screenshot only ever stores a row as it is, or as its change from the one above.
        method, row = raw[start], raw[start + 1:start + 1 + length]
        assert method in (0, 2), f"PNG filter {method} isn't supported"
        above = bytes((a + b) & 255 for a, b in zip(row, above)) if method == 2 else row
        pixels += zip(above[0::step], above[1::step], above[2::step])
    return pixels
