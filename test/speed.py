#!/usr/bin/env python3
"""Asks the built page for a suggestion or a hint after 500 moves, and expects it within a second.

A page test's clock is simulated, so this drives Chromium itself. It counts the page's processor
time, which a busy machine doesn't add to.
"""
import random

from chromium import matched, open_tab, spell

# Of thousands of random games, this one took the most searching: two suspects, and little dough.
DEEPEST = [
    "LPLLLLPVPRRR",
    "VVVPRRRLLVPRR",
    "VVPRPLVPLLVVVPRRRVVLPPLPRLRPRRPPLPRLPVRVPRPRRRLRPLPRVVLPVRVLPPLLLPLVP",
]

# Each has a name, an oven, its batches, and the number of steps to expect.
GAMES = [
    ("the most suspects", 10, ["LR" + "V" * 498], 1),
    ("no dough", 9, ["LP" * 26 + "V" * 448], 4),
    ("many batches", 10, ["V" * 10] * 50, 2),
    ("the deepest search", 224, ["V" * 406] + DEEPEST, 9),
]

# Each has an oven, the moves of its delivery, and how many the hint should say to undo.
IDLE_DELIVERIES = [
    (9, "R" + "V" * 500, 501),
    (85148, "R" + "V" * 500, 499),
]

# Of the ovens up to 99,010, these are among those whose searches take longest.
HARD_OVENS = [11144, 21444, 53620, 55710, 98103]


def seconds_worked(tab):
    metrics = tab.call("Performance.getMetrics")["metrics"]
    return next(metric["value"] for metric in metrics if metric["name"] == "TaskDuration")


def check_suggestions(tab):
    for name, number, batches, expected in GAMES:
        *finished, current = [{"moves": spell(batch)} for batch in batches]
        tab.resume(number, {"study": {"finished": finished, "current": current}})
        assert tab.run("document.querySelectorAll('.line').length") == 500
        before = seconds_worked(tab)
        tab.run("document.querySelector('.suggestion button').click()")
        steps = tab.wait_for("document.querySelectorAll('.plan li').length")
        seconds = seconds_worked(tab) - before
        print(f"{name}: {steps} steps in {seconds:.2f} s")
        assert steps == expected and seconds < 1


def quick_hint(tab, number, letters):
    tab.resume(number, matched(letters))
    tab.settle()
    before = seconds_worked(tab)
    tab.click("Hint")
    hint, seconds = tab.text(".advice"), seconds_worked(tab) - before
    print(f"oven {number}, {len(letters)} presses: {seconds:.2f} s for {hint}")
    assert hint.startswith(("It can't be done", "The baker's next move")) and seconds < 1
    return hint


def check_hints(tab):
    for number, letters, count in IDLE_DELIVERIES:
        assert quick_hint(tab, number, letters) == f"It can't be done from here. Undo {count} moves."


def check_drawn_hints(tab):
    """Wherever the idle swings fall, a hint is as quick. With few loaves in, there's most to search."""
    rng = random.Random(1)
    for number in HARD_OVENS:
        for loads in ["L", "R"] + ["".join(rng.choices("LR", k=count)) for count in [1, 2, 3, 5]]:
            letters = ["V"] * 500
            for load in loads:
                letters.insert(rng.randrange(rng.choice([3, 500])), load)
            quick_hint(tab, number, "".join(letters))


with open_tab() as tab:
    tab.call("Performance.enable", timeDomain="threadTicks")
    check_suggestions(tab)
    check_hints(tab)
    check_drawn_hints(tab)
