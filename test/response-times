#!/usr/bin/env python3
# Times the built site in Chromium. A hint, a check and a finished river's other words each have to
# come within two seconds, and typing or moving to another pool has to seem instant. The rivers are
# the largest that a link can hold, with nothing fixed and words that clash, so that the whole list
# is searched.
import base64, functools, http.server, json, os, re, shutil, subprocess, sys, tempfile, threading

LIMIT_MS = 2000
INSTANT_MS = 100

# Each button's label, and the saved count that shows when it has answered.
BUTTONS = [("Hint", "hints"), ("Check", "checks")]

CASES = [
    ("rearrangement-l(garment-e(teen-o(no tee) gram-a(am rag))"
     " learner-o(near-o(no era) role-a(or ale)))",
     "ox zoo quiz by fix jump program up wax lazy of gym with problem communication"),
    ("procrastinate-t(spectator-r(crate-a(era act) sport-a(spa rot))"
     " train-s(ant-a(at an) sir-o(is or)))",
     "zoo fix jumpy wax gym which chocolate ox by fez up of why quick communication"),
    ("minestrone-t(sentiment-a(sentient-l(sent inlet) am) or)",
     "quiz jumpy birthday ox chocolate by watermelon"),
    ("unarmored-a(marauder-s(eardrum-r(rare drum) as) no)",
     "will hoot snuggle to observer an gentleman"),
    ("interference-e(reference-a(careen-s(ere cans) free-e(er fee)) tine-e(nee-r(er en) it))",
     "age bare tissue so job feed offspring of go awe hi veal condensation"),
]

# The best of three tries counts, since other tests may be keeping the machine busy.
DRIVER = """<body><script type="module">
const pause = ms => new Promise(done => setTimeout(done, ms));
async function open(river, link, words) {
  const progress = {words, hints: 0, has_reached_sea: false};
  localStorage.logbook = JSON.stringify({rivers: {[river]: progress}});
  const frame = document.body.appendChild(document.createElement("iframe"));
  frame.src = "/?map=" + link;
  while (!frame.contentDocument.querySelector("footer")) await pause(50);
  return frame;
}
async function time(label, counter, river, link, words) {
  const frame = await open(river, link, words);
  const buttons = [...frame.contentDocument.querySelectorAll("button")];
  const start = performance.now();
  buttons.find(button => button.textContent.includes(label)).click();
  while (!JSON.parse(localStorage.logbook).rivers[river][counter]) await pause(5);
  frame.remove();
  return performance.now() - start;
}
async function timeEnding(river, link, words) {
  const frame = await open(river, link, words.with(0, ""));
  const find = id => frame.contentDocument.getElementById(id);
  const sentence = () => find("other-words").textContent;
  const type = word => {
    find("field-0").value = word;
    find("field-0").dispatchEvent(new Event("input", {bubbles: true}));
  };
  const timed = async (act, isDone) => {
    const start = performance.now();
    act();
    while (!isDone()) await pause(1);
    return performance.now() - start;
  };
  const start = words[0].slice(0, -1), tiles = find("pool-0").querySelector(".tiles");
  const letter = await timed(() => type(start), () => tiles.textContent == start.toUpperCase());
  const ending = await timed(() => type(words[0]), sentence);
  let move = 0;
  for (const [at, word] of [...words.entries()].reverse()) {
    const isShown = () => new RegExp(`(of|for) ${word.toUpperCase()}[:.]`).test(sentence());
    move = Math.max(move, await timed(() => find(`field-${at}`).click(), isShown));
  }
  frame.remove();
  return {letter, ending, move};
}
const times = {button: [], letter: [], ending: [], move: []};
for (const it of %s)
  times.button.push(Math.min(await time(...it), await time(...it), await time(...it)));
for (const it of %s) {
  const tries = [await timeEnding(...it), await timeEnding(...it), await timeEnding(...it)];
  for (const kind in tries[0]) times[kind].push(Math.min(...tries.map(one => one[kind])));
}
fetch("/times", {method: "POST", body: JSON.stringify(times)});
</script>"""

times, finished = {}, threading.Event()


def link_to(river):
    return base64.urlsafe_b64encode(river.encode()).decode().rstrip("=")


# A junction is written before its tributaries, but its pool comes after theirs.
def answers(river):
    found, waiting = [], []
    for word, bracket, end in re.findall(r"(\w+)(?:-\w)?(\()?|(\))", river):
        (waiting if bracket else found).append(waiting.pop() if end else word)
    return found


class Handler(http.server.SimpleHTTPRequestHandler):
    def do_GET(self):
        if self.path != "/driver":
            return super().do_GET()
        self.send_response(200)
        self.send_header("Content-Type", "text/html")
        self.end_headers()
        cases = [(*button, river, link_to(river), words.split())
                 for button in BUTTONS for river, words in CASES]
        endings = [(river, link_to(river), answers(river)) for river, _ in CASES]
        self.wfile.write((DRIVER % (json.dumps(cases), json.dumps(endings))).encode())

    def do_POST(self):
        times.update(json.loads(self.rfile.read(int(self.headers["Content-Length"]))))
        self.send_response(204)
        self.end_headers()
        finished.set()

    def log_message(self, *_):
        pass


handler = functools.partial(Handler, directory=os.environ["SITE"])
server = http.server.ThreadingHTTPServer(("127.0.0.1", 0), handler)
threading.Thread(target=server.serve_forever, daemon=True).start()
profile = tempfile.mkdtemp()
browser = subprocess.Popen(
    [os.environ.get("CHROME_PATH", "chromium"), "--headless", "--no-sandbox",
     "--remote-debugging-port=0", f"--user-data-dir={profile}",
     f"http://127.0.0.1:{server.server_port}/driver"],
    stderr=subprocess.DEVNULL)
finished.wait(180)
browser.terminate()
browser.wait()
shutil.rmtree(profile, ignore_errors=True)
if not finished.is_set():
    sys.exit("The page didn't answer.")
is_quick = True
for kind, what, limit in [("button", "Hints and then checks", LIMIT_MS),
                          ("ending", "The other words", LIMIT_MS),
                          ("move", "The slowest move to another pool", INSTANT_MS),
                          ("letter", "Typing short of the sea", INSTANT_MS)]:
    print(what, "took", [round(time) for time in times[kind]], "ms.")
    is_quick = is_quick and max(times[kind]) < limit
sys.exit(0 if is_quick else 1)
