#!/usr/bin/env -S python3 -B
"""Nothing covers what customers say."""
from chromium import SCREENS, Tab

# What's on top of any part of a bubble's words, found by pointing at them.
COVERS = """bubble => {
  const words = new Range(), found = new Set();
  words.selectNodeContents(bubble);
  const box = words.getBoundingClientRect();
  for (let y = box.top + 1; y < box.bottom; y += 4) {
    for (let x = box.left + 1; x < box.right; x += 12) {
      const top = document.elementFromPoint(x, y);
      if (top != bubble) found.add(top?.getAttribute("class") ?? top?.tagName ?? "the screen's edge");
    }
  }
  return [...found];
}"""


def expect_parting_words(tab, screen, words):
    assert tab.texts(".leaving .remark") == [words], tab.texts(".remark")
    covers = tab.call(f"() => ({COVERS})(document.querySelector('.leaving .remark'))")
    assert covers == [], f"At {screen}, {words!r} is under {covers}"


with Tab() as tab:
    for screen in SCREENS:
        tab.visit(screen)
        tab.click("Open the shop", "Clamp the bacon", "Cut 8")
        tab.wait(8)
        tab.click("Weigh all of tray 1", "Wrap for No. 1")
        tab.wait(2.5 + 0.5)
        expect_parting_words(tab, screen, "Just the thing.")

        tab.visit(screen)
        tab.click("Open the shop")
        tab.wait(78 + 0.5, frame=0.5)
        expect_parting_words(tab, screen, "Forget it!")
