#!/usr/bin/env python3
"""Checks that a notice and its Dismiss stand out as well as Undo does, in light mode and dark."""
import sys

sys.dont_write_bytecode = True
from support.chromium import open_tab

FILL_STORAGE = """
    for (let size = 1 << 22, key = 0; size >= 1; key++) {
        try { localStorage.setItem(key, "x".repeat(size)) } catch { size >>= 1 }
    }
"""

# WCAG's ratio, between the words' color and all the backgrounds that are under them.
CONTRAST = """words => {
    const layers = [[...document.querySelectorAll("button, span")].find(it => it.innerText == words)];
    while (layers[0].parentElement) layers.unshift(layers[0].parentElement);
    const pen = new OffscreenCanvas(1, 1).getContext("2d");
    const luminance_after = color => {
        pen.fillStyle = color;
        pen.fillRect(0, 0, 1, 1);
        const [red, green, blue] = [...pen.getImageData(0, 0, 1, 1).data].map(level => {
            return level <= 10 ? level / 3294 : (level / 269 + 0.052) ** 2.4;
        });
        return 0.2126 * red + 0.7152 * green + 0.0722 * blue + 0.05;
    };
    const behind = layers.map(it => luminance_after(getComputedStyle(it).backgroundColor)).at(-1);
    const ink = luminance_after(getComputedStyle(layers.at(-1)).color);
    return Math.max(ink, behind) / Math.min(ink, behind);
}"""

NOT_SAVED = "Your changes couldn't be saved on this device."

with open_tab() as tab:
    tab.open({"showing": "barrow", "earned": "barrow", "stacks": {}}, FILL_STORAGE)
    tab.press("Lower in")
    tab.wait_for_text(NOT_SAVED)
    tab.run("Promise.allSettled(document.getAnimations().map(it => it.finished))")
    for scheme in ["light", "dark"]:
        tab.call("Emulation.setEmulatedMedia", features=[{"name": "prefers-color-scheme", "value": scheme}])
        contrast = {words: tab.run(f'({CONTRAST})("{words}")') for words in ["Undo", "Dismiss", NOT_SAVED]}
        assert min(contrast.values()) == contrast["Undo"] > 7, contrast
