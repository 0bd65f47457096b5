"""Lets the scripts here run JavaScript on the built site, in Chromium."""
import http.server, json, os, queue, shutil, signal, subprocess, sys, tempfile, threading

PROBE = """
localStorage.setItem("bakery", %s);
const drawn = () => new Promise(done => requestAnimationFrame(() => setTimeout(done)));
const waiting = setInterval(async () => {
  if (!document.querySelector("#shelves")) return;
  clearInterval(waiting);
  const answer = await (async () => { %s })();
  fetch("/", { method: "POST", body: JSON.stringify(answer) });
}, 200);
"""

answers = queue.Queue()


class Site(http.server.SimpleHTTPRequestHandler):
    """Serves the built site, with the probe added to its page."""

    def __init__(self, *args):
        super().__init__(*args, directory=os.environ["SITE"])

    def reply(self, kind, text):
        self.send_response(200)
        self.send_header("content-type", f"{kind}; charset=utf-8")
        self.send_header("cache-control", "no-store")
        self.end_headers()
        self.wfile.write(text.encode())

    def do_GET(self):
        if self.path == "/":
            with open(os.path.join(os.environ["SITE"], "index.html")) as page:
                self.reply("text/html", page.read().replace("<title>", '<script src="/probe.js"></script><title>'))
        elif self.path == "/probe.js":
            self.reply("text/javascript", self.server.probe)
        else:
            super().do_GET()

    def do_POST(self):
        answers.put(json.loads(self.rfile.read(int(self.headers["content-length"]))))
        self.reply("text/plain", "")

    def log_message(self, *args):
        pass


server = http.server.ThreadingHTTPServer(("127.0.0.1", 0), Site)
threading.Thread(target=server.serve_forever, daemon=True).start()


def run(save, code):
    """Opens the save, and gives what the code returns. The code can `await drawn()` for a frame."""
    server.probe = PROBE % (json.dumps(json.dumps(save)), code)
    chromium = os.environ.get("CHROME_PATH") or shutil.which("chromium") or sys.exit("Chromium is missing.")
    with tempfile.TemporaryDirectory(ignore_cleanup_errors=True) as profile:
        # Chromium's sandbox can't start as root, and this opens only our own page.
        flags = ["--headless", f"--user-data-dir={profile}"] + ["--no-sandbox"] * (os.geteuid() == 0)
        address = f"http://127.0.0.1:{server.server_port}/"
        browser = subprocess.Popen([chromium, *flags, address], stderr=subprocess.DEVNULL, start_new_session=True)
        try:
            return answers.get(timeout=60)
        finally:
            os.killpg(browser.pid, signal.SIGKILL)
            browser.wait()
