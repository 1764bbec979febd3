#!/usr/bin/env -S python3 -B
"""With forced colors, the page can be read and its stars are true. This goes by the pixels."""
import json

from chromium import SCREENS, Tab

# For each match that shows, the contrast of its boldest pixel against its commonest color, and
# whether its middle is inked.
MEASURE = """async (picture, selector) => {
  const bytes = Uint8Array.from(atob(picture), letter => letter.charCodeAt(0));
  const bitmap = await createImageBitmap(new Blob([bytes]));
  const canvas = new OffscreenCanvas(bitmap.width, bitmap.height).getContext("2d");
  canvas.drawImage(bitmap, 0, 0);
  const linear = v => v <= 10 ? v / 3294.6 : ((v / 255 + 0.055) / 1.055) ** 2.4;
  const contrast = (a, b) => (Math.max(a, b) + 0.05) / (Math.min(a, b) + 0.05);
  const lights = (...box) => {
    const { data } = canvas.getImageData(...box.map(length => length * devicePixelRatio));
    return Array.from({ length: data.length / 4 }, (_, i) =>
      0.2126 * linear(data[4 * i]) + 0.7152 * linear(data[4 * i + 1]) + 0.0722 * linear(data[4 * i + 2]));
  };

  return [...document.querySelectorAll(selector)].map(element => {
    const words = new Range();
    words.selectNodeContents(element);
    const box = (element.matches("svg") ? element : words).getClientRects()[0];
    const all = lights(box.x + 1, box.y + box.height * 0.2, box.width - 2, box.height * 0.6);
    const shades = [...Map.groupBy(all, light => light)].sort((a, b) => b[1].length - a[1].length);
    const ground = shades[0][0], middle = lights(box.x + box.width * 0.46, box.y + box.height / 2, 1, 1)[0];
    return {
      name: element.textContent || element.closest("button").ariaLabel,
      contrast: Math.max(...shades.map(([light]) => contrast(light, ground))),
      is_inked: contrast(middle, lights(box.x, box.y + box.height * 0.8, 1, 1)[0]) > 1.5,
    };
  });
}"""


def measure(tab, selector):
    return tab.call(MEASURE, tab.send("Page.captureScreenshot")["data"], selector)


def expect_readable(tab, selector):
    found = measure(tab, selector)
    faint = {thing["name"]: round(thing["contrast"], 1) for thing in found if thing["contrast"] < 4.5}
    assert found and not faint, f"These are too faint: {faint}"


def expect_solid_stars(tab, counts):
    solid = [star["is_inked"] for star in measure(tab, ".stars span")]
    assert solid == [star < count for count in counts for star in range(3)], solid


def check_the_bench(tab, screen):
    tab.visit(screen)
    tab.click("Open the shop", "Clamp the bacon")
    tab.wait(2)
    assert tab.texts("[aria-pressed=true] :is(.number, .weight)") == ["No. 1", "608 g"]
    for _ in ["on", "off"]:
        expect_readable(tab, "[aria-label=Sound] svg, [aria-pressed=true] :is(.number, .weight)")
        tab.click("Sound")


def check_the_stars(tab, screen):
    tab.visit(screen)
    expect_solid_stars(tab, [0] * 6)
    tab.click("Open the shop")
    tab.wait(300, frame=0.5)
    tab.wait_for(".receipt")
    assert tab.texts(".receipt p") == ["The next star is at $20.00."]
    expect_solid_stars(tab, [0])

    tab.call("text => localStorage.setItem('records', text)", json.dumps({"takings": {"monday": 2000}}))
    tab.visit(screen)
    for day in ["Monday", "Tuesday"]:
        tab.click(day)
        tab.wait(1)
        expect_solid_stars(tab, [1, 0, 0, 0, 0, 0])
    tab.call("() => localStorage.clear()")


with Tab() as tab:
    for theme in ["light", "dark"]:
        tab.send("Emulation.setEmulatedMedia", features=[
            {"name": "forced-colors", "value": "active"},
            {"name": "prefers-color-scheme", "value": theme},
        ])
        for screen in SCREENS:
            print(theme, screen, flush=True)
            check_the_bench(tab, screen)
            check_the_stars(tab, screen)
