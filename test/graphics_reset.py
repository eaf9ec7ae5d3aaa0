#!/usr/bin/env python3
"""Restarts Chromium's GPU process, and checks that the page comes to look as it did before."""
import sys

sys.dont_write_bytecode = True
from support.chromium import open_tab, save_of, wait_until

SOFTWARE_GPU = [
    "--use-gl=angle", "--use-angle=swiftshader", "--enable-unsafe-swiftshader",
    "--ignore-gpu-blocklist", "--enable-gpu-rasterization", "--enable-gpu",
]

STACK_C = {
    0: [(-3, -2, -5), (-2, -2, -4), (-2, -1, -3), (-1, -1, -2), (-1, 0, -1)],
    1: [(-5, -5, 0), (-4, -5, -1), (-3, -5, -2), (-2, -5, -3), (-1, -5, -4)],
    2: [(-5, -4, -1), (-4, -3, -1), (-3, -2, -1), (-2, -2, -2), (-1, -2, -3)],
    3: [(-1, -1, 0), (-1, -2, -1), (-1, -3, -2), (-1, -4, -3), (-1, -3, -4)],
    4: [(-5, -3, -2), (-4, -2, -2), (-3, -1, -2), (-2, 0, -2), (-2, -1, -1)],
    5: [(-5, 0, -5), (-5, -1, -4), (-4, 0, -4), (-4, -1, -3), (-3, 0, -3)],
    6: [(0, -5, -5), (0, -4, -4), (0, -3, -3), (0, -2, -2)],
    7: [(-1, -4, -5), (-2, -4, -4), (-3, -4, -3), (-2, -3, -3)],
    8: [(-4, -3, -3), (-3, -2, -3), (-3, -1, -4), (-4, -1, -5)],
    9: [(-5, -2, -3), (-4, -2, -4), (-3, -3, -4), (-2, -3, -5)],
    11: [(-4, -4, 0), (-3, -4, -1), (-2, -4, -2)],
    12: [(-4, -4, -2), (-3, -3, -2), (-2, -3, -1)],
}

COUNT_RESETS = """
    window.resets = 0;
    addEventListener("contextrestored", event => resets += event.target.id == "pyramid", true);
"""

LARGEST_DIFFERENCE = """async (...pictures) => {
    const [first, second] = await Promise.all(pictures.map(async picture => {
        const bytes = Uint8Array.from(atob(picture), letter => letter.charCodeAt(0));
        const pen = new OffscreenCanvas(1280, 800).getContext("2d", { willReadFrequently: true });
        pen.drawImage(await createImageBitmap(new Blob([bytes])), 0, 0);
        return pen.getImageData(0, 0, 1280, 800).data;
    }));
    return first.reduce((most, level, i) => Math.max(most, Math.abs(level - second[i])), 0);
}"""

# Out of 255. A new GPU process rounds a few of the crate's blended pixels the other way.
ROUNDING = 4


def picture(tab):
    tab.wait_for_frames()
    return tab.call("Page.captureScreenshot")["data"]


def picture_at_rest(tab):
    taken = [picture(tab)]
    wait_until(lambda: taken.append(picture(tab)) or taken[-1] == taken[-2], "the page is still")
    return taken[-1]


def reset_graphics(tab):
    resets = tab.run("resets")
    tab.call("Browser.crashGpuProcess")
    wait_until(lambda: tab.run("resets") > resets, "the browser has given the canvas back")


def expect_picture(tab, expected, what):
    wait_until(
        lambda: tab.run(f"({LARGEST_DIFFERENCE})('{expected}', '{picture(tab)}')") <= ROUNDING,
        f"{what} looks as it did",
    )


with open_tab(*SOFTWARE_GPU, "--force-prefers-reduced-motion") as tab:
    tab.open(save_of("orangery", STACK_C), COUNT_RESETS)
    tab.wait_for_text("This can’t be finished.")
    as_opened = picture_at_rest(tab)
    tab.press("Blood")
    tab.wait_for_text("The Blood corner")
    tab.wait_for_text("This can’t be finished.")
    with_blood_in_hand = picture_at_rest(tab)
    reset_graphics(tab)
    expect_picture(tab, with_blood_in_hand, "stack C")
    tab.press("Undo")
    assert tab.run("document.querySelector('#pyramid').ariaLabel").endswith("with 4 gaps")

    # A second reset comes while most of the varieties are off the screen. A third would have
    # Chromium give up on the GPU, and draw everything a little differently.
    tab.press("The counter")
    tab.wait_for_text("This can be finished.")
    counter = picture_at_rest(tab)
    reset_graphics(tab)
    expect_picture(tab, counter, "the counter")
    tab.press("The orangery")
    expect_picture(tab, as_opened, "a display that was opened after the reset")
