#!/usr/bin/env python3
"""The board comes back as it was, by itself, when the browser restarts its graphics."""
from support.chromium import open_site

# Only a canvas that the graphics process draws is lost with it.
FLAGS = [
    "--use-gl=angle", "--use-angle=swiftshader", "--enable-unsafe-swiftshader",
    "--enable-gpu-rasterization", "--ignore-gpu-blocklist", "--disable-gpu-process-crash-limit",
]

WATCH = """{
  const clear = CanvasRenderingContext2D.prototype.clearRect
  CanvasRenderingContext2D.prototype.clearRect = function (...area) {
    window.isPainted = true
    clear.apply(this, area)
  }
  board.addEventListener("contextrestored", () => window.isRestored = true)
}"""

failures = []


def picture(tab):
    tab.next_frame()
    return tab.run("board.toDataURL()")


def come_to_rest(tab):
    tab.wait_for("""(async () => {
      window.isPainted = false
      for (let frame = 0; frame < 5; frame++) await new Promise(requestAnimationFrame)
      return !isPainted
    })()""")


def expect_to_come_back(tab, scene):
    come_to_rest(tab)
    before = picture(tab)
    tab.run("window.isRestored = false")
    tab.call("Browser.crashGpuProcess")
    tab.wait_for("isRestored")

    # Confetti or a wobble would show in one of these frames.
    if any(picture(tab) != before for _ in range(5)):
        failures.append(scene)


with open_site(*FLAGS) as tab:
    tab.run(WATCH)
    tab.type_die("YOPLUG")
    tab.steer("DDLLD")
    expect_to_come_back(tab, "five rolls")
    tab.steer("LD")
    tab.wait_for('document.querySelector(".result")')
    expect_to_come_back(tab, "a win")

    # Whatever is on show comes back, however it was reached.
    for label in ["Sunday, Feb 28, 2027", "Challenge", "Show a route", "Undo", "Monday, Mar 1, 2027"]:
        tab.click(label)
        expect_to_come_back(tab, label)
    tab.type_die("YOPLUG")
    tab.steer("DDR")
    expect_to_come_back(tab, "a refused roll")
    tab.call("Emulation.setEmulatedMedia", features=[{"name": "prefers-reduced-motion", "value": "reduce"}])
    tab.steer("L")
    expect_to_come_back(tab, "reduced motion")

assert not failures, f"the board isn't as it was after: {failures}"
