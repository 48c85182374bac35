"""Serves the built site on the loopback address, and drives it in a headless Chromium."""
import contextlib
import functools
import http.server
import json
import os
import shutil
import subprocess
import tempfile
import threading


class QuietHandler(http.server.SimpleHTTPRequestHandler):
    def log_message(self, *_):
        pass


class Browser:
    """Speaks the DevTools protocol, whose messages are JSON with a zero byte after each."""

    def __init__(self, process, origin):
        self.process, self.origin = process, origin
        self.last_id, self.unread = 0, bytearray()

    def call(self, method, session=None, **params):
        self.last_id += 1
        request = {"id": self.last_id, "method": method, "params": params}
        if session:
            request["sessionId"] = session
        self.process.stdin.write(json.dumps(request).encode() + b"\0")
        self.process.stdin.flush()
        while (reply := self.receive()).get("id") != self.last_id:
            pass
        if "error" in reply or "exceptionDetails" in reply["result"]:
            raise RuntimeError(f"{method}: {reply}")
        return reply["result"]

    def receive(self):
        while b"\0" not in self.unread:
            more = self.process.stdout.read1(1 << 20)
            if not more:
                raise RuntimeError("Chromium has gone")
            self.unread += more
        message, _, self.unread = self.unread.partition(b"\0")
        return json.loads(message)

    def run(self, address, script):
        """Opens the page in a new tab, and runs a script there as if the user had clicked."""
        tab = self.call("Target.createTarget", url="about:blank")["targetId"]
        session = self.call("Target.attachToTarget", targetId=tab, flatten=True)["sessionId"]
        try:
            self.call("Page.enable", session)
            self.call("Page.navigate", session, url=self.origin + address)
            while self.receive().get("method") != "Page.loadEventFired":
                pass
            options = {"awaitPromise": True, "returnByValue": True, "userGesture": True}
            return self.call("Runtime.evaluate", session, expression=script, **options)["result"]["value"]
        finally:
            self.call("Target.closeTarget", targetId=tab)


@contextlib.contextmanager
def open_browser(site, time_limit):
    names = [os.environ.get("CHROME"), os.environ.get("CHROME_PATH"), "chromium", "google-chrome"]
    program = next((name for name in names if name and shutil.which(name)), None)
    if program is None:
        raise RuntimeError("Chromium isn't on the PATH, or named by CHROME_PATH")

    handler = functools.partial(QuietHandler, directory=site)
    with (
        http.server.ThreadingHTTPServer(("127.0.0.1", 0), handler) as server,
        tempfile.TemporaryDirectory(ignore_cleanup_errors=True) as profile,
    ):
        threading.Thread(target=server.serve_forever, daemon=True).start()
        flags = ["--headless", "--mute-audio", "--disable-background-networking"]
        flags += ["--remote-debugging-pipe", f"--user-data-dir={profile}"]
        if os.geteuid() == 0:
            flags.append("--no-sandbox")  # Chromium has no sandbox for root.

        # Chromium reads the protocol from descriptor 3, and writes it to 4.
        command = ["sh", "-c", 'exec "$@" 3<&0 4>&1 </dev/null >/dev/null 2>&1', "sh", program]
        with subprocess.Popen(command + flags, stdin=subprocess.PIPE, stdout=subprocess.PIPE) as process:
            watchdog = threading.Timer(time_limit, process.kill)
            watchdog.start()
            try:
                yield Browser(process, f"http://127.0.0.1:{server.server_port}")
            finally:
                process.terminate()
                process.wait()
                watchdog.cancel()
                server.shutdown()
