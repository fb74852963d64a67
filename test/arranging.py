#!/usr/bin/env python3
"""Moves and renames contexts in large registers. Nobody else can save during a change, so each has
to be quick."""
import concurrent.futures
import itertools
import string
import time

from built_server import add_person, call, post, running

USUAL_KEYS = [f"Ctrl+{key}" for key in string.ascii_uppercase + "0123"]


def ribbon(count, start="Alt"):
    letters = itertools.islice(itertools.product(string.ascii_uppercase, repeat=3), count)
    return [" then ".join([start, *three]) for three in letters]


class Register:
    """Eve arranges it, and Ann comments meanwhile. `seen` has each context by its first name."""

    def __init__(self):
        self.eve, self.ann = add_person("Eve", "engineer"), add_person("Ann", "member")
        self.seen = {"Whole desktop": {"id": call(self.eve, "contexts/add", name="Whole desktop")}}
        self.add("Text editor")
        self.add("Web content")
        [self.discussed] = self.settle({"Whole desktop": ["Super+L"]})

    def add(self, name, parent="Whole desktop"):
        context = {"name": name, "parent_id": self.seen[parent]["id"]}
        self.seen[name] = context | {"id": call(self.eve, "contexts/add", **context)}

    def settle(self, keys_by_context):
        """Proposes and approves them all, and returns their ids."""
        lines = [f"{keys}\tAct in {name}\t{self.seen[name].get('name', '')}"
                 for name, sequences in keys_by_context.items() for keys in sequences]
        ids = []
        for start in range(0, len(lines), 500):
            pasted = {"list": "\n".join(lines[start:start + 500]), "team": "Apps", "note": "",
                      "context_id": self.seen["Whole desktop"]["id"]}
            sent = call(self.eve, "lists/send", pasted=pasted)["ids"]
            call(self.eve, "groups/approve", group=[{"id": it, "revision": 1} for it in sent])
            ids += sent
        return ids

    def promptly(self, seconds, export, **arguments):
        """Returns the reply to Eve's call, once it and a comment that's sent meanwhile are answered."""
        start = time.monotonic()
        with concurrent.futures.ThreadPoolExecutor() as pool:
            change = pool.submit(post, self.eve, export, **arguments)
            time.sleep(0.005)
            call(self.ann, "history/comment", id=self.discussed, message="Any news?")
        taken = time.monotonic() - start
        print(f"{export}: {taken:.2f} s")
        assert taken < seconds, (export, arguments, taken)
        return change.result()

    def move(self, name, parent):
        """Returns the refusal, or "" if there's none."""
        parent_id = self.seen[parent]["id"]
        reply = self.promptly(1, "contexts/move", seen=self.seen[name], parent_id=parent_id)
        assert reply.status in (200, 400), reply.body
        if reply.status == 200:
            self.seen[name]["parent_id"] = parent_id
        assert self.seen[name] in call("", "contexts/list")
        return "" if reply.status == 200 else reply.body.decode()

    def rename(self, name, new_name):
        context = self.seen[name]
        reply = self.promptly(0.5, "contexts/rename", id=context["id"], name={"was": context["name"], "now": new_name})
        assert reply.status == 200, reply.body
        context["name"] = new_name


def check_ribbon(register):
    register.add("Spreadsheet")
    register.settle({"Spreadsheet": ribbon(3000)})
    register.rename("Spreadsheet", "Sheets")
    assert not register.move("Spreadsheet", "Text editor")
    register.settle({"Web content": ["Alt then A then B"]})
    refusal = register.move("Spreadsheet", "Web content")
    assert "(Alt then A then B then A) and “Act in Web content” (Alt then A then B)" in refusal, refusal


def check_many_apps(register):
    apps = [f"App {number}" for number in range(1, 601)]
    for name in apps + ["Empty"]:
        register.add(name)
    register.settle({name: USUAL_KEYS for name in apps})
    assert not register.move("Empty", "Text editor")
    assert not register.move("App 1", "Text editor")
    refusal = register.move("App 2", "App 3")
    assert "“Act in App 2” (Ctrl+A) and “Act in App 3” (Ctrl+A)" in refusal, refusal


with running():
    large = Register()
    check_ribbon(large)
    check_many_apps(large)
