#!/usr/bin/env -S python3 -B
"""With forced colors, the page can be read and its stars are true. This goes by the pixels."""
import json

from chromium import SCREENS, Tab

# For each text and icon within a match, the contrast of its boldest pixel against its commonest
# color, and whether its middle is inked. It leaves out drawings, which keep their own colors,
# whatever is off the screen or covered, and controls that are faded because they're disabled.
MEASURE = """async (picture, selector) => {
  const bytes = Uint8Array.from(atob(picture), letter => letter.charCodeAt(0));
  const bitmap = await createImageBitmap(new Blob([bytes]));
  const canvas = new OffscreenCanvas(bitmap.width, bitmap.height).getContext("2d");
  canvas.drawImage(bitmap, 0, 0);
  const linear = v => v <= 10 ? v / 3294.6 : ((v / 255 + 0.055) / 1.055) ** 2.4;
  const contrast = (a, b) => (Math.max(a, b) + 0.05) / (Math.min(a, b) + 0.05);
  const lights = (...box) => {
    const { data } = canvas.getImageData(...box.map(length => length * devicePixelRatio));
    return Array.from({ length: data.length / 4 }, (_, i) =>
      0.2126 * linear(data[4 * i]) + 0.7152 * linear(data[4 * i + 1]) + 0.0722 * linear(data[4 * i + 2]));
  };

  const isFaded = element => element
    && (getComputedStyle(element).opacity < 0.6 || isFaded(element.parentElement));
  const nodes = [...document.querySelectorAll(`:is(${selector}, :is(${selector}) *):not(svg *)`)]
    .flatMap(element => [...element.childNodes])
    .filter(node => node instanceof Text ? node.data.trim() : node.matches?.("button > svg"));

  return nodes.flatMap(node => {
    const range = new Range(), owner = node.parentElement;
    range.selectNode(node);
    const box = range.getClientRects()[0];
    if (!box || box.width < 4 || isFaded(owner)) return [];
    if (!owner.contains(document.elementFromPoint(box.x + box.width / 2, box.y + box.height / 2))) return [];
    const all = lights(box.x + 1, box.y + box.height * 0.2, box.width - 2, box.height * 0.6);
    const shades = [...Map.groupBy(all, light => light)].sort((a, b) => b[1].length - a[1].length);
    const ground = shades[0][0], middle = lights(box.x + box.width * 0.46, box.y + box.height / 2, 1, 1)[0];
    return {
      name: node.textContent || owner.ariaLabel || owner.textContent,
      contrast: Math.max(...shades.map(([light]) => contrast(light, ground))),
      is_inked: contrast(middle, lights(box.x, box.y + box.height * 0.8, 1, 1)[0]) > 1.5,
    };
  });
}"""


def measure(tab, selector):
    return tab.call(MEASURE, tab.send("Page.captureScreenshot")["data"], selector)


def expect_readable(tab, *names):
    """Everything on the screen can be read, and that includes these."""
    found = measure(tab, "body")
    faint = {thing["name"]: round(thing["contrast"], 1) for thing in found if thing["contrast"] < 4.5}
    assert not faint, f"These are too faint: {faint}"
    assert {thing["name"] for thing in found} >= set(names), found


def expect_solid_stars(tab, counts):
    solid = [star["is_inked"] for star in measure(tab, ".stars span")]
    assert solid == [star < count for count in counts for star in range(3)], solid


def expect_ringed(tab, *names):
    """A glow or a fill would be lost, so an outline has to show what's lit, clamped or switched on."""
    ringed = tab.call("""() => [...document.querySelectorAll("button:not(:focus)")]
      .filter(button => getComputedStyle(button).outlineStyle != "none")
      .map(button => button.ariaLabel ?? button.querySelector("b").textContent)""")
    assert ringed == list(names), ringed


def check_the_bench(tab, screen):
    tab.visit(screen)
    tab.click("Open the shop", "Clamp the bacon")
    tab.wait(2)
    for _ in ["on", "off"]:
        expect_readable(tab, "Sound", "No. 1", "608 g")
        tab.click("Sound")

    tab.click("Clamp the ham", "Cut 3", "No. 2")
    tab.wait(4)
    tab.click("Weigh 1", "Taste", "Weigh 1")
    tab.wait(1)
    expect_readable(tab, "No. 2", "Tasted", "Mm, good ham!", "Will refuse: too light")
    expect_ringed(tab, "Sound", "No. 2", "Clamp the ham")
    tab.click("Pause")
    tab.wait(1)
    expect_readable(tab, "Back to work")


def check_the_stars(tab, screen):
    tab.visit(screen)
    expect_solid_stars(tab, [0] * 6)
    tab.click("Open the shop")
    tab.wait(300, frame=0.5)
    tab.wait_for(".receipt")
    assert tab.texts(".receipt p") == ["The next star is at $20.00."]
    expect_solid_stars(tab, [0])
    expect_readable(tab, "Closing time")

    tab.call("text => localStorage.setItem('records', text)", json.dumps({"takings": {"monday": 2000}}))
    tab.visit(screen)
    for day in ["Monday", "Tuesday"]:
        tab.click(day)
        tab.wait(1)
        expect_solid_stars(tab, [1, 0, 0, 0, 0, 0])
        expect_readable(tab, day, "Best $20.00")
    tab.call("() => localStorage.clear()")


with Tab() as tab:
    for theme in ["light", "dark"]:
        tab.send("Emulation.setEmulatedMedia", features=[
            {"name": "forced-colors", "value": "active"},
            {"name": "prefers-color-scheme", "value": theme},
        ])
        for screen in SCREENS:
            print(theme, screen, flush=True)
            check_the_bench(tab, screen)
            check_the_stars(tab, screen)
