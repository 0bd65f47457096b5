#!/usr/bin/env python3
"""Presses Refit on the built site in Chromium, and times it by the real clock.

A page test can't do this, since its clock is simulated.
"""
import http.server, json, os, queue, shutil, signal, subprocess, sys, tempfile, threading

SPACES = ["hearth", "low", "middle", "top", "loft", "rafters"]
RECIPES = (
    "dragon_glass phoenix_cake ember_naan flame_tart cheesecake flatbread "
    "pretzels loaves honey_buns custards meringues dried_fruit"
).split()


def save(age, bundles, recipes, count):
    """A quarter ruins any tray, and leaves the most room to try others."""
    trays = [
        {"recipe": recipes[i % len(recipes)], "space": SPACES[i % 6], "start": i // 6, "end": i // 6 + 1}
        for i in range(count)
    ]
    return {
        "age": age,
        "meal": {"fuel": "charcoal", "bundles": bundles},
        "building": {"walls": 4, "shelves": 2, "door": 2, "loft": 2, "cupboard": 1},
        "recipes": RECIPES,
        "plan": {"propped": [], "trays": trays},
    }


# Each has a name, a save, how its message begins, and its limit in milliseconds. The ticket's limit
# is for sixty trays, so the fullest plan there can be only has to finish.
CASES = [
    ("sixty of every recipe", save("firedrake", 13, RECIPES, 60), "Refit moved", 2000),
    ("sixty that bake slowly", save("kindler", 6, RECIPES[9:], 60), "Refit moved", 2000),
    ("sixty that bake quickly", save("hearthling", 9, RECIPES[2:7], 60), "Refit moved", 2000),
    ("a tray in every quarter", save("firedrake", 13, RECIPES, 288), "Refit found nothing", None),
]

PROBE = """
localStorage.setItem("bakery", %s);
const waiting = setInterval(() => {
  const button = [...document.querySelectorAll("button")].find(it => it.textContent == "Refit");
  if (!button) return;
  clearInterval(waiting);
  const began = performance.now();
  button.click();
  requestAnimationFrame(() => setTimeout(() => {
    const said = document.querySelector(".toast")?.textContent ?? "";
    fetch("/", { method: "POST", body: JSON.stringify([performance.now() - began, said]) });
  }));
}, 200);
"""

answers = queue.Queue()


class Site(http.server.SimpleHTTPRequestHandler):
    """Serves the built site, with the probe added to its page."""

    def __init__(self, *args):
        super().__init__(*args, directory=os.environ["SITE"])

    def reply(self, kind, text):
        self.send_response(200)
        self.send_header("content-type", f"{kind}; charset=utf-8")
        self.send_header("cache-control", "no-store")
        self.end_headers()
        self.wfile.write(text.encode())

    def do_GET(self):
        if self.path == "/":
            with open(os.path.join(os.environ["SITE"], "index.html")) as page:
                self.reply("text/html", page.read().replace("<title>", '<script src="/probe.js"></script><title>'))
        elif self.path == "/probe.js":
            self.reply("text/javascript", PROBE % json.dumps(json.dumps(self.server.save)))
        else:
            super().do_GET()

    def do_POST(self):
        answers.put(json.loads(self.rfile.read(int(self.headers["content-length"]))))
        self.reply("text/plain", "")

    def log_message(self, *args):
        pass


def press_refit(server):
    chromium = os.environ.get("CHROME_PATH") or shutil.which("chromium") or sys.exit("Chromium is missing.")
    with tempfile.TemporaryDirectory(ignore_cleanup_errors=True) as profile:
        # Chromium's sandbox can't start as root, and this opens only our own page.
        flags = ["--headless", f"--user-data-dir={profile}"] + ["--no-sandbox"] * (os.geteuid() == 0)
        address = f"http://127.0.0.1:{server.server_port}/"
        browser = subprocess.Popen([chromium, *flags, address], stderr=subprocess.DEVNULL, start_new_session=True)
        try:
            return answers.get(timeout=60)
        finally:
            os.killpg(browser.pid, signal.SIGKILL)
            browser.wait()


server = http.server.ThreadingHTTPServer(("127.0.0.1", 0), Site)
threading.Thread(target=server.serve_forever, daemon=True).start()
for name, server.save, expected, limit in CASES:
    took, said = press_refit(server)
    print(f"{name}: {took:.0f} ms. {said}")
    assert said.startswith(expected), "Refit said something else."
    assert limit is None or took < limit, "Refit is too slow."
