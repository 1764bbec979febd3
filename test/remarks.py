#!/usr/bin/env -S python3 -B
"""Nothing covers what customers say."""
from chromium import SCREENS, Tab

# What's on top of any part of a bubble's words, found by pointing at them.
COVERS = """bubble => {
  const words = new Range(), found = new Set();
  words.selectNodeContents(bubble);
  const box = words.getBoundingClientRect();
  for (let y = box.top + 1; y < box.bottom; y += 4) {
    for (let x = box.left + 1; x < box.right; x += 12) {
      const top = document.elementFromPoint(x, y);
      if (top != bubble) found.add(top?.getAttribute("class") ?? top?.tagName ?? "the screen's edge");
    }
  }
  return [...found];
}"""

# Lets time pass a frame at a time, and lists each bubble that could be read, with what covers it.
# That leaves out those that are scrolled out of the line, or more than half faded.
WATCH = """async frames => {
  const seen = [];
  while (frames--) {
    await nextFrame(100);
    for (const bubble of document.querySelectorAll(".remark")) {
      const box = bubble.getBoundingClientRect(), line = bubble.closest("ol").getBoundingClientRect();
      const opacity = getComputedStyle(bubble).opacity * getComputedStyle(bubble.parentNode).opacity;
      if (box.left < line.left || box.right > line.right || opacity < 0.5) continue;
      seen.push([bubble.textContent, (""" + COVERS + """)(bubble)]);
    }
  }
  return seen;
}"""


def expect_a_day_of_clear_words(tab, screen):
    """People ask, taste, refuse, buy, are passed over and walk out."""
    tab.visit(screen)
    seen = []
    for buttons, seconds in [
        (["Open the shop", "Clamp the bacon", "Cut 8"], 8),
        (["Weigh 1 from tray 1", "Taste", "Weigh 1 from tray 1", "Wrap"], 6),
        (["Weigh all of tray 1", "No. 3", "Wrap"], 100),
    ]:
        tab.click(*buttons)
        seen += tab.call(WATCH, seconds * 10)

    said = {words for words, _ in seen}
    assert said >= {"175 g of bacon?", "Mm, good bacon!", "Too light!", "See you next week.",
                    "I was before No. 3!", "Forget it!"}, said
    hidden = {words: covers for words, covers in seen if covers}
    assert hidden == {}, f"At {screen}, these are covered: {hidden}"


def expect_parting_words(tab, screen, words):
    assert tab.texts(".leaving .remark") == [words], tab.texts(".remark")
    covers = tab.call(f"() => ({COVERS})(document.querySelector('.leaving .remark'))")
    assert covers == [], f"At {screen}, {words!r} is under {covers}"


with Tab() as tab:
    for screen in SCREENS:
        expect_a_day_of_clear_words(tab, screen)

        tab.visit(screen)
        tab.click("Open the shop", "Clamp the bacon", "Cut 8")
        tab.wait(8)
        tab.click("Weigh all of tray 1", "Wrap for No. 1")
        tab.wait(2.5 + 0.5)
        expect_parting_words(tab, screen, "Just the thing.")

        tab.visit(screen)
        tab.click("Open the shop")
        tab.wait(78 + 0.5, frame=0.5)
        expect_parting_words(tab, screen, "Forget it!")
