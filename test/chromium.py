"""Drives the built site in Chromium, for what Stet's own page tests can't show.

They run each CSS animation to its end at once, and have no forced colors.
"""
import functools
import http.server
import json
import os
import subprocess
import tempfile
import threading
import time

SCREENS = [(390, 800), (1366, 768)]

# Frames and animations move only when a script says so, so a slow machine sees the same thing.
CLOCK = """
let now = 0, waiting = [];
window.requestAnimationFrame = callback => waiting.push(callback);
window.cancelAnimationFrame = () => {};
window.nextFrame = async milliseconds => {
  now += milliseconds;
  for (const animation of document.getAnimations()) animation.currentTime += milliseconds;
  for (const callback of waiting.splice(0)) callback(now);
  await scheduler.postTask(() => {});
  for (const animation of document.getAnimations()) {
    if (animation.playState == "running") { animation.pause(); animation.currentTime = 0 }
  }
};
"""


class Files(http.server.SimpleHTTPRequestHandler):
    def log_message(self, *_):
        pass


class Tab:
    def __enter__(self):
        files = functools.partial(Files, directory=os.environ["SITE"])
        self.server = http.server.ThreadingHTTPServer(("127.0.0.1", 0), files)
        threading.Thread(target=self.server.serve_forever, daemon=True).start()
        self.profile = tempfile.TemporaryDirectory(ignore_cleanup_errors=True)
        command = [os.environ.get("CHROME_PATH", "chromium"), "--headless", "--mute-audio",
                   "--remote-debugging-pipe", f"--user-data-dir={self.profile.name}"]
        if os.geteuid() == 0:
            command.append("--no-sandbox")  # Chromium won't start as root otherwise.

        # Chromium reads commands from descriptor 3, and answers on 4.
        self.browser = subprocess.Popen(
            ["sh", "-c", 'exec "$@" 3<&0 4>&1 <&- >/dev/null 2>&1', "sh", *command],
            stdin=subprocess.PIPE, stdout=subprocess.PIPE)
        self.session, self.sent, self.unread = {}, 0, b""
        target = self.send("Target.createTarget", url="about:blank")
        self.session = self.send("Target.attachToTarget", flatten=True, **target)
        self.send("Page.enable")
        self.send("Page.addScriptToEvaluateOnNewDocument", source="{" + CLOCK + "}")
        return self

    def __exit__(self, *_):
        self.browser.terminate()
        self.browser.wait()
        self.server.shutdown()
        self.profile.cleanup()

    def send(self, method, **params):
        self.sent += 1
        request = {"id": self.sent, "method": method, "params": params, **self.session}
        self.browser.stdin.write(json.dumps(request).encode() + b"\0")
        self.browser.stdin.flush()
        while True:
            while b"\0" not in self.unread:
                more = self.browser.stdout.read1()
                assert more, "Chromium has stopped"
                self.unread += more
            message, self.unread = self.unread.split(b"\0", 1)
            reply = json.loads(message)
            if reply.get("id") == self.sent:
                assert "error" not in reply, reply
                return reply["result"]

    def call(self, function, *arguments):
        """Calls a JavaScript function in the page, and returns its result."""
        reply = self.send("Runtime.evaluate", expression=f"({function})(...{json.dumps(arguments)})",
                          awaitPromise=True, returnByValue=True)
        assert "exceptionDetails" not in reply, reply["exceptionDetails"]
        return reply["result"].get("value")

    def texts(self, selector):
        return self.call("s => [...document.querySelectorAll(s)].map(e => e.textContent)", selector)

    def wait_for(self, selector):
        deadline = time.monotonic() + 30
        while not self.texts(selector):
            assert time.monotonic() < deadline, f"{selector} never showed"
            time.sleep(0.05)

    def visit(self, screen):
        """Loads Monday's opening screen, with the seed 6."""
        self.send("Emulation.setDeviceMetricsOverride", width=screen[0], height=screen[1],
                  deviceScaleFactor=2, mobile=False)
        self.call("() => document.body.replaceChildren()")
        self.send("Page.navigate", url=f"http://127.0.0.1:{self.server.server_port}/?seed=6")
        self.wait_for(".opening")
        self.wait(1)  # The first customers walk in.

    def click(self, *labels):
        """Clicks the buttons whose names start with these, one after another."""
        for label in labels:
            self.call("""async label => {
              [...document.querySelectorAll("button")]
                .find(button => (button.ariaLabel ?? button.textContent).startsWith(label)).click();
              await nextFrame(0);
            }""", label)

    def wait(self, seconds, frame=0.1):
        self.call("async (n, ms) => { while (n--) await nextFrame(ms) }",
                  round(seconds / frame), frame * 1000)
