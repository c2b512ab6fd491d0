#!/usr/bin/env python3
"""Looks at the built page with forced colors, which a Windows contrast theme sets.

A page test can't set those or read the screen's pixels, so this drives Chromium itself.
"""
import functools, http.server, json, os, shutil, subprocess, sys, tempfile, threading, time


def entry(id, day, opponent, outcome):
    return dict(id=id, day=f"2026-10-{day:02}", opponent=opponent, outcome=outcome, argument_ids=[1])


BASE_DIARY = dict(
    levels=dict(ours="average", opponents={"oak ab": "elite"}),
    rounds=[
        entry(3, 3, "Oak AB", "lost"),
        entry(4, 10, "Elm", "won"),
        entry(5, 17, "Oak A/B", "lost"),
        entry(6, 24, "Oak A/B", "lost"),
    ],
    arguments=[dict(id=1, title="Cost")],
    answers=[dict(id=2, argument_id=1, title="Pays back", wording=dict(original="", rewrites=[]))],
    next_id=7,
)


class Tab:
    """A tab in a Chromium of its own, which takes DevTools' commands on files 3 and 4."""

    def __init__(self, folder):
        program = os.environ.get("CHROME_PATH") or shutil.which("chromium") or "google-chrome"
        flags = ["--headless", "--remote-debugging-pipe", f"--user-data-dir={folder}/profile"]
        if os.getuid() == 0:  # Root can't have Chromium's sandbox.
            flags.append("--no-sandbox")
        self.browser = subprocess.Popen(
            ["sh", "-c", 'exec "$@" 3<&0 4>&1 </dev/null >/dev/null 2>&1', "sh", program, *flags],
            stdin=subprocess.PIPE,
            stdout=subprocess.PIPE,
        )
        self.unread, self.last_id, self.session = b"", 0, {}
        target = self.send("Target.createTarget", url="about:blank")
        self.session = self.send("Target.attachToTarget", flatten=True, **target)
        self.send("Emulation.setDeviceMetricsOverride", width=1280, height=1600, deviceScaleFactor=1, mobile=False)

    def send(self, method, **params):
        self.last_id += 1
        command = dict(id=self.last_id, method=method, params=params, **self.session)
        self.browser.stdin.write(json.dumps(command).encode() + b"\0")
        self.browser.stdin.flush()
        while True:
            while b"\0" not in self.unread:
                self.unread += self.browser.stdout.read1() or sys.exit("Chromium has stopped.")
            text, self.unread = self.unread.split(b"\0", 1)
            reply = json.loads(text)
            if reply.get("id") == self.last_id:
                return reply["result"] if "result" in reply else sys.exit(f"{method}: {reply}")

    def run(self, script):
        reply = self.send("Runtime.evaluate", expression=script, returnByValue=True, awaitPromise=True)
        return sys.exit(f"{script}: {reply}") if "exceptionDetails" in reply else reply["result"].get("value")

    def wait_for(self, script):
        for _ in range(600):
            if value := self.run(script):
                return value
            time.sleep(0.05)
        sys.exit(f"This never came true: {script}")

    def find(self, selector, text=""):
        """Waits for a match, and returns an expression for each one."""
        found = f"[...document.querySelectorAll({json.dumps(selector)})]"
        found += f".filter(it => it.textContent.trim().startsWith({json.dumps(text)}))"
        return [f"{found}[{at}]" for at in range(self.wait_for(f"{found}.length"))]

    def click(self, selector, text=""):
        self.run(f"{self.find(selector, text)[0]}.click()")

    def focus(self, selector):
        self.run(f"{self.find(selector)[0]}.focus()")

    def picture(self, element):
        """The pixels where the element is, once they've stopped changing."""
        self.run(f"{element}.scrollIntoView({{ block: 'center', behavior: 'instant' }})")
        self.run("Promise.allSettled(document.getAnimations().map(it => it.finished)).then(() => {})")
        box = self.run(f"{element}.getBoundingClientRect().toJSON()")
        top = box["y"] + self.run("scrollY")
        clip = dict(x=box["x"], y=top, width=box["width"], height=box["height"], scale=1)
        return self.send("Page.captureScreenshot", clip=clip)["data"]

    def shows(self, element):
        """Whether the element's own background can be told from the page's."""
        drawn = self.picture(element)
        self.run(f"{element}.style.background = 'Canvas'")
        blank = self.picture(element)
        self.run(f"{element}.style.background = ''")
        return drawn != blank

    def set_colors(self, scheme, forced="active"):
        features = {"forced-colors": forced, "prefers-color-scheme": scheme}
        self.send("Emulation.setEmulatedMedia", features=[dict(name=k, value=v) for k, v in features.items()])

    def restore(self, path):
        self.click("nav a", "More")
        field = self.send("Runtime.evaluate", expression=self.find("input[type=file]")[0])
        self.send("DOM.setFileInputFiles", files=[path], objectId=field["result"]["objectId"])
        self.click("dialog button", "Replace")
        self.click(".toast button")


def faults_on_prep(tab):
    tab.click("nav a", "Prep")
    tab.find(".short-list h2", "Cost")
    bars = tab.find(".short-list .result-bars > span > span")
    shown = sum(tab.shows(bar) for bar in bars)
    if shown != 4:
        yield f"the card for Cost shows {shown} of its four bars"


def faults_in_form(tab):
    tab.click("button", "Log a round")
    tab.focus("dialog .fields > label input")
    tab.send("Input.insertText", text="Yew")
    # The result comes last, since a bye or a forfeit hides the other choices.
    for group in ["level", "side", "outcome"]:
        labels = tab.find(f".choice label:has([name={group}])")
        for at, label in enumerate(labels):
            pictures = set()
            for picked in [labels[at - 1], label]:
                tab.run(f"{picked}.click()")
                tab.focus("dialog textarea")
                pictures.add(tab.picture(label))
            if len(pictures) == 1:
                yield f"{tab.run(f'{label}.textContent')} looks the same whether or not it's chosen"
    tab.click("dialog button", "Cancel")
    tab.click("dialog button", "Discard")


# Marks one of each kind of element that has no text, and that the usual colors draw by its background.
MARK_SHAPES = """{
  const kinds = new Set()
  for (const it of document.querySelectorAll("main :is(div, span)")) {
    const kind = `${it.className} in ${it.closest("li, article, td, figure")?.classList[0] ?? "a table"}`
    const paint = getComputedStyle(it).background
    const is_blank = ["none", "var(--card)"].some(blank => {
      it.style.background = blank
      return getComputedStyle(it).background == paint
    })
    it.style.background = ""
    if (is_blank || it.textContent || it.offsetWidth < 2 || kinds.has(kind)) continue
    kinds.add(it.dataset.shape = kind)
  }
}"""


def faults_in_shapes(tab, scheme):
    for link, screen in [("nav a", "Prep"), (".rewrite h3 a", ""), ("nav a", "Arguments"), ("nav a", "Ratings")]:
        heading = tab.run(f"{tab.find('h1')[0]}.textContent")
        tab.set_colors(scheme, forced="none")
        tab.click(link, screen)
        tab.wait_for(f"document.querySelector('h1')?.textContent != {json.dumps(heading)}")
        tab.find(".result-bars, .track, .dot")
        tab.run(MARK_SHAPES)
        tab.set_colors(scheme)
        for shape in tab.find("[data-shape]"):
            if not tab.shows(shape):
                yield f"{screen or 'an argument'} doesn't show {tab.run(f'{shape}.dataset.shape')}"


class QuietHandler(http.server.SimpleHTTPRequestHandler):
    def log_message(self, *_):
        pass


def main():
    handler = functools.partial(QuietHandler, directory=os.environ["SITE"])
    server = http.server.ThreadingHTTPServer(("127.0.0.1", 0), handler)
    threading.Thread(target=server.serve_forever, daemon=True).start()
    with tempfile.TemporaryDirectory(ignore_cleanup_errors=True) as folder:
        with open(f"{folder}/backup.json", "w") as backup:
            json.dump(BASE_DIARY, backup)
        tab = Tab(folder)
        try:
            tab.send("Page.navigate", url=f"http://127.0.0.1:{server.server_port}/")
            tab.restore(backup.name)
            faults = []
            for scheme in ["light", "dark"]:
                tab.set_colors(scheme)
                found = [*faults_on_prep(tab), *faults_in_form(tab)]
                tab.click("nav a", "More")
                tab.click("button", "Explore a sample season")
                tab.find(".rewrite")
                tab.click("nav a", "More")
                tab.find(".method")
                found += faults_in_shapes(tab, scheme)
                tab.click("button", "Back to my diary")
                faults += [f"In a {scheme} theme, {fault}." for fault in found]
        finally:
            tab.browser.terminate()
            tab.browser.wait()
    sys.exit("\n".join(faults) or 0)


if __name__ == "__main__":
    main()
