#!/usr/bin/env python3
"""Presses Refit on the built site in Chromium, and times it by the real clock.

A page test can't do this, since its clock is simulated.
"""
import sys

sys.dont_write_bytecode = True
import browser

SPACES = ["hearth", "low", "middle", "top", "loft", "rafters"]
RECIPES = (
    "dragon_glass phoenix_cake ember_naan flame_tart cheesecake flatbread "
    "pretzels loaves honey_buns custards meringues dried_fruit"
).split()


def save(age, bundles, recipes, count):
    """A quarter ruins any tray, and leaves the most room to try others."""
    trays = [
        {"recipe": recipes[i % len(recipes)], "space": SPACES[i % 6], "start": i // 6, "end": i // 6 + 1}
        for i in range(count)
    ]
    return {
        "age": age,
        "meal": {"fuel": "charcoal", "bundles": bundles},
        "building": {"walls": 4, "shelves": 2, "door": 2, "loft": 2, "cupboard": 1},
        "recipes": RECIPES,
        "plan": {"propped": [], "trays": trays},
    }


# Each has a name, a save, how its message begins, and its limit in milliseconds. README.md's limit
# is for sixty trays, so the fullest plan there can be only has to finish.
CASES = [
    ("sixty of every recipe", save("firedrake", 13, RECIPES, 60), "Refit moved", 2000),
    ("sixty that bake slowly", save("kindler", 6, RECIPES[9:], 60), "Refit moved", 2000),
    ("sixty that bake quickly", save("hearthling", 9, RECIPES[2:7], 60), "Refit moved", 2000),
    ("a tray in every quarter", save("firedrake", 13, RECIPES, 288), "Refit found nothing", None),
]

PRESS_REFIT = """
const began = performance.now();
[...document.querySelectorAll("button")].find(it => it.textContent == "Refit").click();
await drawn();
return [performance.now() - began, document.querySelector(".toast")?.textContent ?? ""];
"""

for name, bakery, expected, limit in CASES:
    took, said = browser.run(bakery, PRESS_REFIT)
    print(f"{name}: {took:.0f} ms. {said}")
    assert said.startswith(expected), "Refit said something else."
    assert limit is None or took < limit, "Refit is too slow."
