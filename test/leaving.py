#!/usr/bin/env python3
"""Leaves the built page and comes back to it.

Chromium keeps a page alive behind its Back button. A page test's Back always loads it afresh, so
this drives Chromium itself.
"""
from chromium import BACKWARDS_RECIPE, FIRST_RECIPE, matched, open_tab

DELIVERED = matched(FIRST_RECIPE)

# What the page shows but doesn't save. Each has an address, oven 1's saved progress, and the buttons
# to press and moves to play.
UNSAVED = [
    ("?oven=1", DELIVERED, ["Now backwards"], ""),
    ("?oven=1", DELIVERED, ["Now backwards", "Hint"], ""),
    ("?oven=1", DELIVERED, ["Now backwards"], BACKWARDS_RECIPE),
    ("?oven=1", {}, ["Suggest an experiment"], "L"),
    ("?oven=1", {}, ["Suggest an experiment", "Run it"], ""),
    ("?oven=rye", {}, [], ""),
]


def look_at_another_tab(tab):
    other = tab.call("Target.createTarget", url="about:blank")
    tab.wait_for("document.hidden")
    tab.call("Target.closeTarget", **other)
    tab.call("Page.bringToFront")
    tab.wait_for("!document.hidden")
    tab.settle()


def leave_and_return(tab, address):
    tab.run("window.isKept = true")
    tab.call("Page.navigate", url=address)
    tab.wait_for("!window.isKept && document.readyState == 'complete'")
    tab.run("history.back()")

    # Had the page been loaded afresh, there would be nothing to test.
    tab.wait_for("window.isKept")
    tab.settle()


def ticket(tab):
    return f"{tab.text('.wishes .loaf')}, {tab.text('.count strong')}, {tab.stars()} stars"


def check_backwards_tray(tab):
    tab.deliver_first_order()
    tab.click("Now backwards")
    tab.play("LR")
    look_at_another_tab(tab)
    assert ticket(tab) == "C A D B, 2 moves, 3 stars", ticket(tab)
    leave_and_return(tab, tab.site + "?oven=2")
    assert ticket(tab) == "B D A C, 9 moves, 3 stars", ticket(tab)


def check_suggestion(tab):
    tab.resume(1, {})
    tab.click("Suggest an experiment")
    look_at_another_tab(tab)
    assert tab.text(".plan li") == "Load left Load left Load left"
    leave_and_return(tab, tab.site + "?oven=4711")
    assert tab.text(".plan li") == "", tab.text(".plan li")


def shown(tab):
    return tab.run("document.querySelector('main').innerText")


def check_like_reload(tab):
    """Another tab ends nothing, and any other address ends just what a reload would."""
    elsewhere = [tab.site + rest for rest in ["?oven=2", "?oven=1&from=a-friend", "", "icon.svg"]]
    for address in elsewhere + [tab.site.replace("127.0.0.1", "localhost")]:
        for query, progress, labels, letters in UNSAVED:
            tab.save(1, progress)
            tab.visit(query)
            for label in labels:
                tab.click(label)
            tab.play(letters)
            before = shown(tab)
            look_at_another_tab(tab)
            assert shown(tab) == before
            leave_and_return(tab, address)
            returned = shown(tab)
            tab.visit("?oven=1")
            assert returned == shown(tab) != before, f"{query} {labels} {letters} outlasts {address}"


with open_tab() as tab:
    check_backwards_tray(tab)
    check_suggestion(tab)
    check_like_reload(tab)
