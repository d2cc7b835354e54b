#!/usr/bin/env python3
"""Checks the built page's layout with the browser's font enlarged, which a page test can't do."""
from chromium import open_tab


def set_font(tab, pixels):
    tab.call("Page.setFontSizes", fontSizes={"standard": pixels})
    assert tab.run("getComputedStyle(document.documentElement).fontSize") == f"{pixels}px"


def resize(tab, width, height):
    tab.call("Emulation.setDeviceMetricsOverride", width=width, height=height, deviceScaleFactor=1, mobile=False)


def check_both_trays(tab):
    resize(tab, 1024, 768)
    tab.resume(1, {})
    tab.match_first_oven()
    tab.play("LLRP LPP VP")
    assert tab.text(".count strong") == "9 moves", tab.text(".count strong")
    assert tab.run("document.querySelectorAll('.star-list .is-earned').length") == 3
    tab.click("Now backwards")
    tab.play("LRL PP LP VP")
    assert tab.text(".advice") == "Delivered backwards, in par!"


def check_small_phone(tab):
    resize(tab, 360, 740)
    tab.resume(10, {})
    assert tab.run("document.documentElement.scrollWidth <= document.documentElement.clientWidth")


with open_tab() as tab:
    set_font(tab, 20)
    check_both_trays(tab)
    check_small_phone(tab)
