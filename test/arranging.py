#!/usr/bin/env python3
"""Moves and renames contexts among 3,000 ribbon sequences, and then among 600 apps."""
from built_register import USUAL_KEYS, Register, ribbon
from built_server import running


def check_ribbon(register):
    register.add("Spreadsheet")
    register.settle({"Spreadsheet": ribbon(3000)})
    register.rename("Spreadsheet", "Sheets")
    assert not register.move("Spreadsheet", "Text editor")
    register.settle({"Web content": ["Alt then A then B"]})
    refusal = register.move("Spreadsheet", "Web content")
    assert "(Alt then A then B then A) and “Act in Web content” (Alt then A then B)" in refusal, refusal


def check_many_apps(register):
    apps = [f"App {number}" for number in range(1, 601)]
    for name in apps + ["Empty"]:
        register.add(name)
    # README.md gives the limit for approving keys that hundreds of other contexts have.
    register.settle({name: USUAL_KEYS for name in apps}, seconds=10)
    assert not register.move("Empty", "Text editor")
    assert not register.move("App 1", "Text editor")
    refusal = register.move("App 2", "App 3")
    assert "“Act in App 2” (Ctrl+A) and “Act in App 3” (Ctrl+A)" in refusal, refusal


with running():
    large = Register()
    check_ribbon(large)
    check_many_apps(large)
    large.print_times()
