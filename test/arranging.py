#!/usr/bin/env python3
"""Arranges the contexts of a large register. Nobody else can save during a change, so each has to be
quick, whatever has been approved."""
import concurrent.futures
import itertools
import json
import random
import string
import time

from built_server import add_person, call, post, running

USUAL_KEYS = [f"Ctrl+{key}" for key in string.ascii_uppercase + "0123"]


def ribbon(count, start="Alt"):
    letters = itertools.islice(itertools.product(string.ascii_uppercase, repeat=3), count)
    return [" then ".join([start, *three]) for three in letters]


class Register:
    """Eve arranges it, and Ann comments meanwhile. `seen` has each context by its first name."""

    def __init__(self):
        self.eve, self.ann = add_person("Eve", "engineer"), add_person("Ann", "member")
        self.seen = {"Whole desktop": {"id": call(self.eve, "contexts/add", name="Whole desktop")}}
        self.approved, self.longest = {}, {}
        self.add("Text editor")
        self.add("Web content")
        self.discussed = call(self.ann, "proposing/propose", request={
            "purpose": "Lock", "team": "Shell", "context_id": self.seen["Text editor"]["id"], "keys": "Super+L", "note": ""})

    def add(self, name, parent="Whole desktop"):
        context = {"name": name, "parent_id": self.seen[parent]["id"]}
        self.seen[name] = context | {"id": call(self.eve, "contexts/add", **context)}

    def settle(self, keys_by_context):
        """Proposes and approves them all."""
        lines = [f"{keys}\tAct in {name}\t{self.seen[name].get('name', '')}"
                 for name, sequences in keys_by_context.items() for keys in sequences]
        for name, sequences in keys_by_context.items():
            self.approved.setdefault(name, []).extend(tuple(keys.split(" then ")) for keys in sequences)
        for start in range(0, len(lines), 500):
            pasted = {"list": "\n".join(lines[start:start + 500]), "team": "Apps", "note": "",
                      "context_id": self.seen["Whole desktop"]["id"]}
            sent = call(self.eve, "lists/send", pasted=pasted)["ids"]
            reply = self.promptly(2, "groups/approve", group=[{"id": it, "revision": 1} for it in sent])
            assert reply.status == 200, reply.body

    def promptly(self, seconds, export, **arguments):
        """Returns the reply to Eve's call, once it and a comment that's sent meanwhile are answered."""
        start = time.monotonic()
        with concurrent.futures.ThreadPoolExecutor() as pool:
            change = pool.submit(post, self.eve, export, **arguments)
            time.sleep(0.005)
            call(self.ann, "history/comment", id=self.discussed, message="Any news?")
        taken = time.monotonic() - start
        self.longest[export] = max(taken, self.longest.get(export, 0))
        assert taken < seconds, (export, arguments, taken)
        return change.result()

    def move(self, name, parent):
        """Returns the refusal, or "" if there's none."""
        parent_id = self.seen[parent]["id"]
        reply = self.promptly(1, "contexts/move", seen=self.seen[name], parent_id=parent_id)
        assert reply.status in (200, 400), reply.body
        if reply.status == 200:
            self.seen[name]["parent_id"] = parent_id
        assert self.seen[name] in call("", "contexts/list")
        return "" if reply.status == 200 else reply.body.decode()

    def rename(self, name, new_name):
        context = self.seen[name]
        reply = self.promptly(0.5, "contexts/rename", id=context["id"], name={"was": context["name"], "now": new_name})
        assert reply.status == 200, reply.body
        context["name"] = new_name

    def trails(self):
        """Gives each context's name, with its own and those of all that contain it."""
        names = {context["id"]: name for name, context in self.seen.items()}

        def trail(name):
            parent_id = self.seen[name].get("parent_id")
            return [name] + (trail(names[parent_id]) if parent_id else [])

        return {name: trail(name) for name in self.seen}

    def would_clash(self, name, parent):
        trails = self.trails()
        moved = {keys for it in trails if name in trails[it] for keys in self.approved.get(it, [])}
        around = {keys for it in trails[parent] for keys in self.approved.get(it, [])}
        return any(keys[:steps] in others for some, others in [(moved, around), (around, moved)]
                   for keys in some for steps in range(1, len(keys) + 1))


def check_ribbon(register):
    register.add("Spreadsheet")
    register.settle({"Spreadsheet": ribbon(3000)})
    register.rename("Spreadsheet", "Sheets")
    assert not register.move("Spreadsheet", "Text editor")
    register.settle({"Web content": ["Alt then A then B"]})
    refusal = register.move("Spreadsheet", "Web content")
    assert "(Alt then A then B then A) and “Act in Web content” (Alt then A then B)" in refusal, refusal


def check_many_apps(register):
    apps = [f"App {number}" for number in range(1, 601)]
    for name in apps + ["Empty"]:
        register.add(name)
    register.settle({name: USUAL_KEYS for name in apps})
    assert not register.move("Empty", "Text editor")
    assert not register.move("App 1", "Text editor")
    refusal = register.move("App 2", "App 3")
    assert "“Act in App 2” (Ctrl+A) and “Act in App 3” (Ctrl+A)" in refusal, refusal


def add_suite(register, draw, suite):
    """Adds up to 4,000 approved shortcuts, in one context or in hundreds, side by side or nested.
    They're single combinations, or sequences that start alike. Returns the contexts' names."""
    register.add(suite)
    app_count, depth = draw.choice([1, 4, 40, 200]), draw.choice([1, 2, 5])
    start, shared_steps = draw.choice(["Alt", "F10", "Ctrl+A"]), draw.randint(1, 2)
    each_app = ribbon(4000 // app_count, " then ".join([start] * shared_steps))
    if len(each_app) <= len(USUAL_KEYS) and draw.random() < 0.5:
        each_app = USUAL_KEYS
    keys_by_context = {}
    for app in range(app_count):
        parent = suite
        for level in range(depth):
            name = f"{suite} {app} {level}"
            register.add(name, parent)
            keys_by_context[name], parent = each_app[level::depth], name
    register.settle(keys_by_context)
    return [suite, *keys_by_context]


def check_drawn_shapes(register):
    """Whatever is moved, and wherever to, it's refused just if the brief's rule says so."""
    draw = random.Random(1)
    suites = [add_suite(register, draw, f"Suite {letter}") for letter in "ABCDEFGH"]
    outcomes = set()
    for number in range(80):
        name, parent = (draw.choice([names[0], draw.choice(names)]) for names in draw.sample(suites, 2))
        register.rename(name, f"Renamed {number}")
        if name not in register.trails()[parent]:
            expected = register.would_clash(name, parent)
            assert ("clash" in register.move(name, parent)) == expected, (name, parent)
            outcomes.add(expected)

        spare = {"name": "Spare", "parent_id": register.seen[name]["id"]}
        spare["id"] = json.loads(register.promptly(0.5, "contexts/add", **spare).body)
        assert register.promptly(0.5, "contexts/remove", seen=spare).status == 200
    assert outcomes == {True, False}


with running():
    large = Register()
    check_ribbon(large)
    check_many_apps(large)
    check_drawn_shapes(large)
    for export, taken in large.longest.items():
        print(f"{export}: {taken:.2f} s at most")
