"""Drives the built page in Chromium, for the scripts that look at its pixels.

A page test can't read a pixel of an SVG, and its pictures stop the animations.
"""
import base64
import contextlib
import functools
import http.server
import json
import os
import subprocess
import tempfile
import threading
import time


class Picture:
    def __init__(self, width, pixel_ratio, rgba):
        self.width, self.pixel_ratio, self.rgba = width, pixel_ratio, rgba

    def color_at(self, x, y):
        """x and y are in the window's pixels."""
        start = 4 * (int(y * self.pixel_ratio) * self.width + int(x * self.pixel_ratio))
        return self.rgba[start:start + 3]

    def places_unlike(self, other, tolerance):
        """The window's pixels where a color differs from the other picture's by more than this."""
        row_size = 4 * self.width
        for row in range(0, len(self.rgba), row_size):
            ours, theirs = self.rgba[row:row + row_size], other.rgba[row:row + row_size]
            if ours == theirs:
                continue
            for at in range(0, row_size, 4):
                if difference(ours[at:at + 3], theirs[at:at + 3]) > tolerance:
                    yield at // 4 / self.pixel_ratio, row // row_size / self.pixel_ratio


def difference(color, other):
    return max(abs(a - b) for a, b in zip(color, other))


class Tab:
    def __init__(self, process, address):
        self.process, self.address = process, address
        self.unread, self.session, self.context = b"", {}, None

        # These DevTools commands, with their parameters, are sent before each level is opened.
        self.settings = {}

    def send(self, method, **params):
        """Sends a DevTools command, and waits for its result."""
        message = {"id": 1, "method": method, "params": params, **self.session}
        self.process.stdin.write(json.dumps(message).encode() + b"\0")
        self.process.stdin.flush()
        while True:
            parts = [self.unread]
            while b"\0" not in parts[-1]:
                parts.append(self.process.stdout.read1())
                assert parts[-1], "Chromium has gone"
            text, self.unread = b"".join(parts).split(b"\0", 1)
            reply = json.loads(text)
            if "id" in reply:
                assert "result" in reply, reply
                return reply["result"]

    def run(self, script):
        reply = self.send(
            "Runtime.evaluate", expression=script, awaitPromise=True, returnByValue=True
        )
        assert "exceptionDetails" not in reply, reply
        return reply["result"].get("value")

    def wait_for(self, selector):
        deadline = time.monotonic() + 60
        while not self.run(f"document.querySelector({selector!r}) != null"):
            assert time.monotonic() < deadline, f"{selector} never appeared"
            time.sleep(0.02)

    def open_level(self, level, width, height, pixel_ratio=2):
        """Opens it as a new player would see it, in a window of its own."""
        self.pixel_ratio, self.session = pixel_ratio, {}
        if self.context:
            self.send("Target.disposeBrowserContext", **self.context)
        self.context = self.send("Target.createBrowserContext")
        target = self.send("Target.createTarget", url="about:blank", **self.context)
        self.session = self.send("Target.attachToTarget", flatten=True, **target)
        self.send("Page.enable")
        self.send(
            "Emulation.setDeviceMetricsOverride",
            width=width, height=height, deviceScaleFactor=pixel_ratio, mobile=False,
        )
        for method, params in self.settings.items():
            self.send(method, **params)
        self.send("Page.navigate", url=f"{self.address}/?level={level}")
        self.wait_for("#stage")

    def click(self, selector):
        self.wait_for(selector)
        self.run(f"""document.querySelector({selector!r})
          .dispatchEvent(new MouseEvent("click", {{ bubbles: true }}))""")

    def boxes(self, selector):
        boxes = self.run(f"""[...document.querySelectorAll({selector!r})]
          .map(element => element.getBoundingClientRect().toJSON())""")
        assert boxes, f"there's no {selector}"
        return boxes

    def picture(self):
        self.run("new Promise(done => requestAnimationFrame(() => requestAnimationFrame(done)))")
        png = self.send("Page.captureScreenshot", optimizeForSpeed=True)["data"]

        # Python has no reader for PNG, and the browser has.
        width, rgba = self.run(f"""(async () => {{
          const image = await createImageBitmap(new Blob([Uint8Array.fromBase64("{png}")]));
          const canvas = new OffscreenCanvas(image.width, image.height).getContext("2d");
          canvas.drawImage(image, 0, 0);
          const pixels = canvas.getImageData(0, 0, image.width, image.height).data;
          return [image.width, new Uint8Array(pixels.buffer).toBase64()];
        }})()""")
        return Picture(width, self.pixel_ratio, base64.b64decode(rgba))


class QuietHandler(http.server.SimpleHTTPRequestHandler):
    def log_message(self, *_):
        pass


@contextlib.contextmanager
def open_tab(*flags):
    handler = functools.partial(QuietHandler, directory=os.environ["SITE"])
    with (
        http.server.ThreadingHTTPServer(("127.0.0.1", 0), handler) as server,
        tempfile.TemporaryDirectory(ignore_cleanup_errors=True) as profile,
    ):
        threading.Thread(target=server.serve_forever, daemon=True).start()
        chromium = os.environ.get("CHROME_PATH", "chromium")
        command = [chromium, "--headless", "--remote-debugging-pipe", f"--user-data-dir={profile}"]
        if os.environ.get("STET_NO_BROWSER_SANDBOX") == "1":
            command.append("--no-sandbox")

        # It takes commands on descriptor 3, answers on 4, and quits when they close.
        with subprocess.Popen(
            ["sh", "-c", 'exec "$@" 3<&0 4>&1 >/dev/null', "sh", *command, *flags],
            stdin=subprocess.PIPE, stdout=subprocess.PIPE, stderr=subprocess.DEVNULL,
        ) as process:
            yield Tab(process, f"http://127.0.0.1:{server.server_port}")
        server.shutdown()
