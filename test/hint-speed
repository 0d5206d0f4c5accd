#!/usr/bin/env python3
# A hint or a check has to come within two seconds in Chromium. This times the built site on the
# largest rivers that a link can hold, with nothing fixed and words that clash, so that the whole
# list is searched.
import base64, functools, http.server, json, os, shutil, subprocess, sys, tempfile, threading

LIMIT_MS = 2000

# Each button's label, and the saved count that shows when it has answered.
BUTTONS = [("Hint", "hints"), ("Check", "checks")]

CASES = [
    ("rearrangement-l(garment-e(teen-o(no tee) gram-a(am rag))"
     " learner-o(near-o(no era) role-a(or ale)))",
     "ox zoo quiz by fix jump program up wax lazy of gym with problem communication"),
    ("procrastinate-t(spectator-r(crate-a(era act) sport-a(spa rot))"
     " train-s(ant-a(at an) sir-o(is or)))",
     "zoo fix jumpy wax gym which chocolate ox by fez up of why quick communication"),
    ("minestrone-t(sentiment-a(sentient-l(sent inlet) am) or)",
     "quiz jumpy birthday ox chocolate by watermelon"),
    ("unarmored-a(marauder-s(eardrum-r(rare drum) as) no)",
     "will hoot snuggle to observer an gentleman"),
    ("interference-e(reference-a(careen-s(ere cans) free-e(er fee)) tine-e(nee-r(er en) it))",
     "age bare tissue so job feed offspring of go awe hi veal condensation"),
]

# The best of three tries counts, since other tests may be keeping the machine busy.
DRIVER = """<body><script type="module">
const pause = ms => new Promise(done => setTimeout(done, ms));
async function time(label, counter, river, link, words) {
  const progress = {words, hints: 0, has_reached_sea: false};
  localStorage.logbook = JSON.stringify({rivers: {[river]: progress}});
  const frame = document.body.appendChild(document.createElement("iframe"));
  frame.src = "/?map=" + link;
  const buttons = () => [...frame.contentDocument.querySelectorAll("button")];
  const control = () => buttons().find(button => button.textContent.includes(label));
  while (!control()) await pause(50);
  const start = performance.now();
  control().click();
  while (!JSON.parse(localStorage.logbook).rivers[river][counter]) await pause(5);
  frame.remove();
  return performance.now() - start;
}
const times = [];
for (const it of %s) times.push(Math.min(await time(...it), await time(...it), await time(...it)));
fetch("/times", {method: "POST", body: JSON.stringify(times)});
</script>"""

times, finished = [], threading.Event()


def link_to(river):
    return base64.urlsafe_b64encode(river.encode()).decode().rstrip("=")


class Handler(http.server.SimpleHTTPRequestHandler):
    def do_GET(self):
        if self.path != "/driver":
            return super().do_GET()
        self.send_response(200)
        self.send_header("Content-Type", "text/html")
        self.end_headers()
        cases = [(*button, river, link_to(river), words.split())
                 for button in BUTTONS for river, words in CASES]
        self.wfile.write((DRIVER % json.dumps(cases)).encode())

    def do_POST(self):
        times.extend(json.loads(self.rfile.read(int(self.headers["Content-Length"]))))
        self.send_response(204)
        self.end_headers()
        finished.set()

    def log_message(self, *_):
        pass


handler = functools.partial(Handler, directory=os.environ["SITE"])
server = http.server.ThreadingHTTPServer(("127.0.0.1", 0), handler)
threading.Thread(target=server.serve_forever, daemon=True).start()
profile = tempfile.mkdtemp()
browser = subprocess.Popen(
    [os.environ.get("CHROME_PATH", "chromium"), "--headless", "--no-sandbox",
     "--remote-debugging-port=0", f"--user-data-dir={profile}",
     f"http://127.0.0.1:{server.server_port}/driver"],
    stderr=subprocess.DEVNULL)
finished.wait(120)
browser.terminate()
browser.wait()
shutil.rmtree(profile, ignore_errors=True)
print("Hints and then checks took", [round(time) for time in times], "ms.")
sys.exit(0 if len(times) == len(BUTTONS) * len(CASES) and max(times) < LIMIT_MS else 1)
