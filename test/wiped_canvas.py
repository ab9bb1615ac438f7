#!/usr/bin/env python3
"""Every canvas gets its picture back after the browser wipes it, as a reset of the GPU does.

This is a script because a page test can't wipe a canvas.
"""
import functools, http.server, json, os, shutil, subprocess, sys, tempfile, threading

# The page posts back the ids of the canvases that are blank, before the wipe and after it.
PROBE = b"""
const canvases = () => [...document.querySelectorAll("canvas")];
const isBlank = canvas =>
  !canvas.getContext("2d").getImageData(0, 0, canvas.width, canvas.height).data.some(byte => byte);

async function blankOnceSettled() {
  for (let tries = 0; tries < 100; tries++) {
    await new Promise(resume => setTimeout(resume, 200));
    if (canvases().length > 0 && !canvases().some(isBlank)) break;
  }
  return canvases().filter(isBlank).map(canvas => canvas.id);
}

const before = await blankOnceSettled();
for (const canvas of canvases()) {
  canvas.dispatchEvent(new Event("contextlost"));
  canvas.getContext("2d").reset();
  canvas.dispatchEvent(new Event("contextrestored"));
}
const after = await blankOnceSettled();
fetch("/report", { method: "POST", body: JSON.stringify({ count: canvases().length, before, after }) });
"""

reports = []
has_report = threading.Event()


class Site(http.server.SimpleHTTPRequestHandler):
    def do_GET(self):
        if self.path == "/":
            with open(os.path.join(self.directory, "index.html"), "rb") as page:
                self.reply("text/html", page.read() + b'<script type="module" src="/probe.js"></script>')
        elif self.path == "/probe.js":
            self.reply("text/javascript", PROBE)
        else:
            super().do_GET()

    def do_POST(self):
        reports.append(json.loads(self.rfile.read(int(self.headers["Content-Length"]))))
        self.reply("text/plain", b"")
        has_report.set()

    def reply(self, content_type, body):
        self.send_response(200)
        self.send_header("Content-Type", content_type)
        self.end_headers()
        self.wfile.write(body)

    def log_message(self, *_):
        pass


chromium = os.environ.get("CHROME_PATH") or os.environ.get("CHROME") or shutil.which("chromium")
if not chromium:
    with open(os.environ["SKIP_FILE"], "w") as skip:
        skip.write("Chromium wasn't found.")
    sys.exit(0)

site = functools.partial(Site, directory=os.environ["SITE"])
server = http.server.ThreadingHTTPServer(("127.0.0.1", 0), site)
threading.Thread(target=server.serve_forever, daemon=True).start()
with tempfile.TemporaryDirectory(ignore_cleanup_errors=True) as profile:
    # Chromium's sandbox won't start as root, and it only loads this page.
    flags = ["--headless", "--no-sandbox", "--disable-background-networking", "--remote-debugging-port=0"]
    browser = subprocess.Popen(
        [chromium, *flags, f"--user-data-dir={profile}", f"http://127.0.0.1:{server.server_port}/"],
        stderr=subprocess.DEVNULL,
    )
    has_report.wait(90)
    browser.terminate()
    browser.wait()

if reports != [{"count": 2, "before": [], "after": []}]:
    sys.exit(f"expected two canvases and none of them blank, but the page reported {reports}")
