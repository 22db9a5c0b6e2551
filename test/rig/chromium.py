"""Serves the built site on the loopback address, and drives a Chromium that shows it."""
import contextlib
import functools
import http.server
import json
import os
import shutil
import subprocess
import tempfile
import threading


def find():
    names = [os.environ.get("CHROME"), os.environ.get("CHROME_PATH"), "chromium", "google-chrome"]
    return next(filter(None, (shutil.which(name) for name in names if name)), None)


class QuietHandler(http.server.SimpleHTTPRequestHandler):
    def log_message(self, *_):
        pass


class Browser:
    """Speaks the DevTools protocol, in which each message is JSON that ends with a zero byte."""

    def __init__(self, process, url):
        self.process, self.url = process, url
        self.last_id, self.unread = 0, b""

    def receive(self):
        while b"\0" not in self.unread:
            more = os.read(self.process.stdout.fileno(), 65536)
            if not more:
                raise RuntimeError("Chromium has stopped")
            self.unread += more
        message, self.unread = self.unread.split(b"\0", 1)
        return json.loads(message)

    def call(self, method, session=None, **params):
        self.last_id += 1
        message = {"id": self.last_id, "method": method, "params": params}
        if session:
            message["sessionId"] = session
        self.process.stdin.write(json.dumps(message).encode() + b"\0")
        self.process.stdin.flush()
        while (reply := self.receive()).get("id") != self.last_id:
            pass
        if "error" in reply:
            raise RuntimeError(f"{method}: {reply['error']}")
        return reply["result"]

    @contextlib.contextmanager
    def visitor(self):
        """Gives someone with empty storage, which all of their tabs share."""
        context = self.call("Target.createBrowserContext")
        self.call("Browser.setDownloadBehavior", behavior="deny", **context)
        try:
            yield context
        finally:
            self.call("Target.disposeBrowserContext", **context)

    @contextlib.contextmanager
    def tab(self, visitor, first_script, address):
        """Opens the page, and gives a function that runs JavaScript in it."""
        target = self.call("Target.createTarget", url="about:blank", **visitor)
        session = self.call("Target.attachToTarget", flatten=True, **target)["sessionId"]
        self.call("Page.enable", session)
        self.call("Page.addScriptToEvaluateOnNewDocument", session, source=first_script)
        self.call("Page.navigate", session, url=self.url + address)

        def run(code):
            reply = self.call(
                "Runtime.evaluate", session, expression=code, awaitPromise=True, returnByValue=True
            )
            if "exceptionDetails" in reply:
                raise RuntimeError(f"{code}: {reply['result'].get('description')}")
            return reply["result"].get("value")

        try:
            yield run
        finally:
            self.call("Target.closeTarget", **target)


@contextlib.contextmanager
def showing(site, time_limit):
    handler = functools.partial(QuietHandler, directory=site)
    server = http.server.ThreadingHTTPServer(("127.0.0.1", 0), handler)
    threading.Thread(target=server.serve_forever, daemon=True).start()
    with tempfile.TemporaryDirectory(ignore_cleanup_errors=True) as profile:
        # Chromium reads commands from descriptor 3 and answers on 4. It shows only our own page.
        command = ["sh", "-c", 'exec "$@" 3<&0 4>&1 </dev/null >/dev/null 2>&1', "sh", find()]
        command += ["--headless", "--no-sandbox", "--disable-background-networking"]
        command += ["--mute-audio", "--autoplay-policy=no-user-gesture-required"]
        command += ["--remote-debugging-pipe", f"--user-data-dir={profile}"]
        process = subprocess.Popen(command, stdin=subprocess.PIPE, stdout=subprocess.PIPE)
        watchdog = threading.Timer(time_limit, process.kill)
        watchdog.start()
        try:
            yield Browser(process, f"http://127.0.0.1:{server.server_port}/")
        finally:
            # It quits when its pipe is closed.
            with contextlib.suppress(BrokenPipeError):
                process.stdin.close()
            process.wait()
            watchdog.cancel()
            server.shutdown()
