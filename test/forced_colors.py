#!/usr/bin/env python3
"""Checks the page's pixels in forced colors, which a Stet page test can't emulate."""
import functools
import http.server
import json
import os
import shutil
import signal
import subprocess
import sys
import tempfile
import threading
import time

CLASSES = ["Spot bolts", "Shotcrete", "Girders", "Steel arches"]

# WCAG's least contrast for text, and for telling a control's state.
READABLE, DISTINCT = 4.5, 3.0

# These run in the page. Chromium may paint a plate behind text, so styles alone wouldn't do.
HELPERS = """
const luminance = rgb => [0.2126, 0.7152, 0.0722].reduce((sum, weight, at) => {
  const level = rgb[at] / 255
  return sum + weight * (level <= 0.04045 ? level / 12.92 : ((level + 0.055) / 1.055) ** 2.4)
}, 0)

const contrast = (a, b) => (Math.max(a, b) + 0.05) / (Math.min(a, b) + 0.05)

async function look(png, selector) {
  const picture = await createImageBitmap(new Blob([Uint8Array.from(atob(png), c => c.charCodeAt(0))]))
  const canvas = new OffscreenCanvas(picture.width, picture.height).getContext("2d")
  canvas.drawImage(picture, 0, 0)

  // The luminances in a box, with the commonest first.
  const shades = box => {
    const edges = [box.x, box.y, box.width, box.height].map(edge => edge * devicePixelRatio)
    const bytes = canvas.getImageData(...edges).data, counts = new Map()
    for (let at = 0; at < bytes.length; at += 4) {
      const shade = luminance(bytes.subarray(at, at + 3))
      counts.set(shade, (counts.get(shade) ?? 0) + 1)
    }
    return [...counts.keys()].sort((a, b) => counts.get(b) - counts.get(a))
  }

  return [...document.querySelectorAll(selector)].map(button => {
    const fill = shades(button.getBoundingClientRect())[0], words = {}
    const walker = document.createTreeWalker(button, NodeFilter.SHOW_TEXT)
    while (walker.nextNode()) {
      const text = walker.currentNode.data.trim(), range = new Range()
      range.selectNode(walker.currentNode)
      if (!text) continue

      const [plate, ink = plate] = shades(range.getBoundingClientRect())
      words[text] = { on_plate: contrast(ink, plate), on_button: contrast(ink, fill) }
    }

    // The middle of a star is solid.
    const stars = [...button.querySelectorAll(".star")].map(star => {
      const { x, y, width, height } = star.getBoundingClientRect()
      return contrast(shades({ x: x + width / 2, y: y + height / 2, width: 1, height: 1 })[0], fill)
    })
    return { fill, words, stars }
  })
}
"""


class Browser:
    """A headless Chromium with one tab, driven through its debugging pipe."""

    def __init__(self, program, profile):
        self.process = subprocess.Popen(
            ["sh", "-c", 'exec "$@" 3<&0 4>&1 </dev/null >/dev/null', "sh", program, "--headless",
             "--no-sandbox", "--remote-debugging-pipe", "--disable-background-networking",
             "--disable-lcd-text", f"--user-data-dir={profile}"],
            stdin=subprocess.PIPE, stdout=subprocess.PIPE, stderr=subprocess.DEVNULL)
        self.calls, self.unread, self.session = 0, b"", {}
        tab = self.call("Target.createTarget", url="about:blank")
        self.session = self.call("Target.attachToTarget", flatten=True, **tab)

    def call(self, method, **params):
        self.calls += 1
        message = {"id": self.calls, "method": method, "params": params, **self.session}
        self.process.stdin.write(json.dumps(message).encode() + b"\0")
        self.process.stdin.flush()
        while True:
            while b"\0" not in self.unread:
                self.unread += self.process.stdout.read1() or sys.exit("Chromium has gone")
            line, self.unread = self.unread.split(b"\0", 1)
            reply = json.loads(line)
            if reply.get("id") == self.calls:
                assert "result" in reply, reply
                return reply["result"]

    def run(self, code):
        reply = self.call("Runtime.evaluate", expression=code, awaitPromise=True, returnByValue=True)
        assert "exceptionDetails" not in reply, reply
        return reply["result"].get("value")

    def wait_for(self, selector):
        while not self.run(f"!!document.querySelector({selector!r})"):
            time.sleep(0.1)

    def look(self, selector):
        self.run("Promise.allSettled(document.getAnimations().map(change => change.finished))")
        png = self.call("Page.captureScreenshot")["data"]
        return self.run(f"look({png!r}, {selector!r})")

    def close(self):
        self.process.terminate()
        self.process.wait()


class QuietHandler(http.server.SimpleHTTPRequestHandler):
    def log_message(self, *_):
        pass


def open_page(browser, address, scheme):
    features = {"forced-colors": "active", "prefers-color-scheme": scheme}
    browser.call("Emulation.setEmulatedMedia",
                 features=[{"name": name, "value": value} for name, value in features.items()])
    browser.call("Emulation.setDeviceMetricsOverride",
                 width=1280, height=1600, deviceScaleFactor=3, mobile=False)
    browser.call("Page.navigate", url=address)
    browser.wait_for(".classes button")
    browser.run(HELPERS)


def class_faults(browser):
    """Chooses each class in turn."""
    for at, name in enumerate(CLASSES):
        browser.run(f"document.querySelectorAll('.classes button')[{at}].click()")
        browser.wait_for(f".classes > :nth-child({at + 1})[aria-pressed=true]")
        others = browser.look(".classes button")
        chosen = others.pop(at)
        readability = min(chosen["words"][name].values())
        if readability < READABLE:
            yield f"{name} has a contrast of {readability:.1f} when it's chosen"
        standing = min(browser.run(f"contrast({chosen['fill']}, {other['fill']})") for other in others)
        if standing < DISTINCT:
            yield f"the button for {name} has a contrast of {standing:.1f} with the others"


def button_faults(browser):
    """Looks at every button, chosen or not, during a drive and at its end."""
    for label, sign in [("Follow the advice", ".star"), ("Follow the advice", ".dug"),
                        ("New drive", "dialog"), ("stop and see", ".debrief")]:
        browser.run(f"[...document.querySelectorAll('button')].find(it => it.innerText.includes({label!r})).click()")
        browser.wait_for(sign)
        for button in browser.look("dialog button:enabled" if sign == "dialog" else "button:enabled"):
            for text, contrasts in button["words"].items():
                if contrasts["on_plate"] < READABLE:
                    yield f"{text} has a contrast of {contrasts['on_plate']:.1f}"
            for contrast in button["stars"]:
                if contrast < DISTINCT:
                    yield f"the star on {' '.join(button['words'])} has a contrast of {contrast:.1f}"


def main():
    names = [os.environ.get("CHROME_PATH", "chromium"), "chrome-headless-shell", "google-chrome"]
    program = next(filter(shutil.which, names), None) or sys.exit("there's no Chromium")
    signal.signal(signal.SIGALRM, lambda *_: sys.exit("the page took too long"))
    signal.alarm(300)
    handler = functools.partial(QuietHandler, directory=os.environ["SITE"])
    server = http.server.ThreadingHTTPServer(("127.0.0.1", 0), handler)
    threading.Thread(target=server.serve_forever, daemon=True).start()
    faults = []
    for scheme in ["dark", "light"]:
        profile = tempfile.mkdtemp()
        browser = Browser(program, profile)
        try:
            open_page(browser, f"http://127.0.0.1:{server.server_port}", scheme)
            faults += [f"{scheme}: {fault}" for fault in class_faults(browser)]
            faults += [f"{scheme}: {fault}" for fault in button_faults(browser)]
        finally:
            browser.close()
            shutil.rmtree(profile, ignore_errors=True)
    sys.exit("\n".join(faults) or 0)


if __name__ == "__main__":
    main()
