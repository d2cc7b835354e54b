#!/usr/bin/env python3
"""Checks the built page's layout, with touch and a mouse, and with the browser's font enlarged.

This is the wide search for a panel that covers another, or for something that spills out of one. A
page test can't change the font, so it drives Chromium itself. What spills inside a dialog, and
playing by touch, are left to site/src/layout.tests, which keeps to the usual font.

It tries each side of every limit in the style sheets, where a layout is tightest, and some widths
between. With --every-width it tries them all, with each font from 16 to 20, which takes about twenty
minutes.
"""
import concurrent.futures
import json
import pathlib
import sys

from chromium import BACKWARDS_RECIPE, LABELS, matched, open_tab, spell

FAULTS = (pathlib.Path(__file__).parent / "layout_faults.js").read_text()
IS_EVERY_WIDTH = "--every-width" in sys.argv
FONTS = [16, 17, 18, 19, 20] if IS_EVERY_WIDTH else [16, 20]
WIDTHS = list(range(320, 2201, 1 if IS_EVERY_WIDTH else 47))

# The oven's width follows the window's height, so the widths take these in turn.
HEIGHTS = [390, 768, 1194]


def study(letters, mechanism=None):
    part = {"kind": "turntable", "capacity": 4}
    draft = {"mechanism": mechanism, "left": part, "middle": part, "right": part} if mechanism else {}
    return {"study": {"current": {"moves": spell(letters)}, "draft": draft}}


DELIVERED = matched("LLRV LLVR VPVP VPPV VPP")

# Each has a name, an oven, its saved progress, and the buttons to press and moves to play there.
SCREENS = [
    ("a new study", 1, {}, [], ""),
    ("a wrong model", 10, study("LLRVPRRRRVVP", "right_trapdoor"), ["Suggest an experiment"], ""),
    ("a stranger's study", 999_999_999, study("LRV", "right_trapdoor"), ["Suggest an experiment"], ""),
    ("the longest suggestion", 6, study("LPLLLVPRRPRRVVP LLVV PPPPPP" + "RP" * 15), ["Suggest an experiment"], ""),
    ("a revealed piece", 10, {}, ["Reveal a piece", "Ask her"], ""),
    ("a fussy tray", 10, matched("LLRV"), ["Hint"], ""),
    ("a spoiled tray", 9, matched("L" + "V" * 120 + "P"), [], ""),
    ("a receipt", 10, DELIVERED, [], ""),
    ("a receipt with no backwards tray", 11, matched("RLRL VLPV PPPP"), [], ""),
    ("the backwards tray", 10, DELIVERED, ["Now backwards"], "LL"),
    ("the backwards receipt", 10, DELIVERED, ["Now backwards"], "VV LLLRR VVRP VVPPP VVPP"),
    ("the list of ovens", 1, {}, ["Ovens"], ""),
    ("how to play", 1, {}, ["How to play"], ""),
]


def set_font(tab, pixels):
    tab.call("Page.setFontSizes", fontSizes={"standard": pixels})
    assert tab.run("getComputedStyle(document.documentElement).fontSize") == f"{pixels}px"


def resize(tab, width, height, is_touch=False):
    """A window with a mouse has a scroll bar, which takes some of its width."""
    tab.call("Emulation.setDeviceMetricsOverride", width=width, height=height, deviceScaleFactor=1, mobile=is_touch)


def check_both_trays(tab):
    """The search presses buttons by script. These are real clicks, which miss one that's covered."""
    resize(tab, 1024, 768)
    tab.deliver_first_order()
    assert tab.text(".count strong") == "9 moves", tab.text(".count strong")
    assert tab.stars() == 3
    tab.click("Now backwards")
    tab.play(BACKWARDS_RECIPE)
    assert tab.text(".advice") == "Delivered backwards, in par!"


def check_small_phone(tab):
    """The search resizes a frame, and this is the window itself."""
    resize(tab, 360, 740)
    tab.resume(10, {})
    assert tab.run("document.documentElement.scrollWidth <= document.documentElement.clientWidth")


def faults_on(device):
    """Returns a line for each fault on any screen, with the widths that have it."""
    font, is_touch = device
    name, lines = f"{'touch' if is_touch else 'mouse'}, font {font}", []
    with open_tab() as tab:
        tab.call("Page.enable")
        tab.call("Page.addScriptToEvaluateOnNewDocument", source=FAULTS)
        resize(tab, 1280, 800, is_touch)
        tab.visit("")
        set_font(tab, font)
        tab.call("Emulation.setTouchEmulationEnabled", enabled=is_touch)
        assert tab.run("matchMedia('(pointer: coarse)').matches") == is_touch
        for screen, number, progress, labels, letters in SCREENS:
            tab.save(number, progress)
            presses = labels + [LABELS[move] for move in spell(letters)]
            found = tab.run(f"faultsAtWidths(...{json.dumps([number, presses, WIDTHS, HEIGHTS])})")
            lines += [f"{name}, {screen}: {fault}, at {widths}" for fault, widths in found.items()]
    return lines


def check_every_screen():
    devices = [(font, is_touch) for font in FONTS for is_touch in [False, True]]
    with concurrent.futures.ThreadPoolExecutor(4) as pool:
        faults = [line for lines in pool.map(faults_on, devices) for line in lines]
    assert not faults, "\n".join([f"{len(faults)} faults:"] + faults)


check_every_screen()
with open_tab() as tab:
    set_font(tab, 20)
    check_both_trays(tab)
    check_small_phone(tab)
