#!/usr/bin/env python3
"""Draws a register of about 32,000 approved shortcuts, and times each kind of change to its tree."""
import json
import random

from built_register import USUAL_KEYS, Register, ribbon
from built_server import running


def add_suite(register, draw, suite):
    """Adds up to 4,000 approved shortcuts, in one context or in hundreds, side by side or nested.
    They're single combinations, or sequences that start alike. Returns the contexts' names."""
    register.add(suite)
    app_count, depth = draw.choice([1, 4, 40, 200]), draw.choice([1, 2, 5])
    start, shared_steps = draw.choice(["Alt", "F10", "Ctrl+A"]), draw.randint(1, 2)
    each_app = ribbon(4000 // app_count, " then ".join([start] * shared_steps))
    if len(each_app) <= len(USUAL_KEYS) and draw.random() < 0.5:
        each_app = USUAL_KEYS
    keys_by_context = {}
    for app in range(app_count):
        parent = suite
        for level in range(depth):
            name = f"{suite} {app} {level}"
            register.add(name, parent)
            keys_by_context[name], parent = each_app[level::depth], name
    register.settle(keys_by_context)
    return [suite, *keys_by_context]


def check_drawn_shapes(register):
    """Whatever is moved, and wherever to, it's refused just if the brief's rule says so."""
    draw = random.Random(1)
    suites = [add_suite(register, draw, f"Suite {letter}") for letter in "ABCDEFGH"]
    outcomes = set()
    for number in range(80):
        name, parent = (draw.choice([names[0], draw.choice(names)]) for names in draw.sample(suites, 2))
        register.rename(name, f"Renamed {number}")
        if name not in register.trails()[parent]:
            expected = register.would_clash(name, parent)
            # The last of these move most of the register at once.
            assert ("clash" in register.move(name, parent, seconds=2)) == expected, (name, parent)
            outcomes.add(expected)

        spare = {"name": "Spare", "parent_id": register.id_of(name)}
        spare["id"] = json.loads(register.promptly(0.5, "contexts/add", **spare).body)
        assert register.promptly(0.5, "contexts/remove", seen=spare).status == 200
    assert outcomes == {True, False}


with running():
    drawn = Register()
    check_drawn_shapes(drawn)
    drawn.print_times()
