#!/usr/bin/env python3
"""Checks that only the left button lifts a cluster, and that Ctrl and the wheel don't tumble one.

A page test has no middle button, and can't hold Ctrl down for the wheel.
"""
import sys

sys.dont_write_bytecode = True
from support.chromium import open_tab, save_of, wait_until

STACK_A = {
    0: [(-1, -3, -2), (0, -2, -2), (-1, -2, -1), (0, -1, -1), (-1, -1, 0)],
    1: [(-3, 0, -3), (-2, -1, -3), (-1, -2, -3), (0, -3, -3)],
    3: [(-3, -1, -2), (-2, 0, -2), (-1, 0, -1)],
    4: [(-3, -3, 0), (-3, -2, -1), (-2, -3, -1), (-2, -2, -2)],
}

CTRL = 2


def click_king(tab, button):
    for step in ["mousePressed", "mouseReleased"]:
        tab.call("Input.dispatchMouseEvent", type=step, x=312, y=510, button=button, clickCount=1)
    tab.wait_for_frames()


def in_hand(tab):
    return tab.run("document.querySelector('.crate [aria-pressed=true]')?.innerText")


def save_after_wheel(steps, modifiers=0):
    """The save, once the wheel has been turned over the empty barrow and the Navel lowered in."""
    with open_tab() as tab:
        tab.open(save_of("barrow", {}))
        tab.wait_for_frames()
        for _ in range(steps):
            tab.call(
                "Input.dispatchMouseEvent",
                type="mouseWheel", x=40, y=400, deltaX=0, deltaY=100, modifiers=modifiers,
            )
        tab.wait_for_frames()
        tab.press("Lower in")
        tab.wait_for_text("Pick a cluster from the crate")
        return tab.run("localStorage.progress")


with open_tab() as tab:
    tab.open(save_of("barrow", STACK_A))
    tab.wait_for_frames()
    for button in ["right", "middle"]:
        click_king(tab, button)
        assert in_hand(tab) is None, f"the {button} button lifted the {in_hand(tab)}"

    click_king(tab, "left")
    wait_until(lambda: in_hand(tab) == "King", "the left button has lifted the King")

assert save_after_wheel(3, CTRL) == save_after_wheel(0) != save_after_wheel(3)
