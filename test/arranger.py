"""What the scripts that arrange a large register share. Nobody else can save during a change, so each
has to be quick, whatever has been approved."""
import concurrent.futures
import itertools
import string
import time

from built_server import add_person, call, post

USUAL_KEYS = [f"Ctrl+{key}" for key in string.ascii_uppercase + "0123"]


def ribbon(count, start="Alt"):
    letters = itertools.islice(itertools.product(string.ascii_uppercase, repeat=3), count)
    return [" then ".join([start, *three]) for three in letters]


class Register:
    """Eve arranges it, and Ann comments meanwhile. `seen` has each context by its first name."""

    def __init__(self):
        self.eve, self.ann = add_person("Eve", "engineer"), add_person("Ann", "member")
        self.seen = {"Whole desktop": {"id": call(self.eve, "contexts/add", name="Whole desktop")}}
        self.approved, self.longest = {}, {}
        self.add("Text editor")
        self.add("Web content")
        self.discussed = call(self.ann, "proposing/propose", request={
            "purpose": "Lock", "team": "Shell", "context_id": self.seen["Text editor"]["id"], "keys": "Super+L", "note": ""})

    def add(self, name, parent="Whole desktop"):
        context = {"name": name, "parent_id": self.seen[parent]["id"]}
        self.seen[name] = context | {"id": call(self.eve, "contexts/add", **context)}

    def settle(self, keys_by_context, seconds=2):
        """Proposes and approves them all. `seconds` is for each group of 500."""
        lines = [f"{keys}\tAct in {name}\t{self.seen[name].get('name', '')}"
                 for name, sequences in keys_by_context.items() for keys in sequences]
        for name, sequences in keys_by_context.items():
            self.approved.setdefault(name, []).extend(tuple(keys.split(" then ")) for keys in sequences)
        for start in range(0, len(lines), 500):
            pasted = {"list": "\n".join(lines[start:start + 500]), "team": "Apps", "note": "",
                      "context_id": self.seen["Whole desktop"]["id"]}
            sent = call(self.eve, "lists/send", pasted=pasted)["ids"]
            reply = self.promptly(seconds, "groups/approve", group=[{"id": it, "revision": 1} for it in sent])
            assert reply.status == 200, reply.body

    def promptly(self, seconds, export, **arguments):
        """Returns the reply to Eve's call, once it and a comment that's sent meanwhile are answered."""
        start = time.monotonic()
        with concurrent.futures.ThreadPoolExecutor() as pool:
            change = pool.submit(post, self.eve, export, **arguments)
            time.sleep(0.005)
            call(self.ann, "history/comment", id=self.discussed, message="Any news?")
        taken = time.monotonic() - start
        self.longest[export] = max(taken, self.longest.get(export, 0))
        assert taken < seconds, (export, arguments, taken)
        return change.result()

    def move(self, name, parent, seconds=1):
        """Returns the refusal, or "" if there's none."""
        parent_id = self.seen[parent]["id"]
        reply = self.promptly(seconds, "contexts/move", seen=self.seen[name], parent_id=parent_id)
        assert reply.status in (200, 400), reply.body
        if reply.status == 200:
            self.seen[name]["parent_id"] = parent_id
        assert self.seen[name] in call("", "contexts/list")
        return "" if reply.status == 200 else reply.body.decode()

    def rename(self, name, new_name):
        context = self.seen[name]
        reply = self.promptly(0.5, "contexts/rename", id=context["id"], name={"was": context["name"], "now": new_name})
        assert reply.status == 200, reply.body
        context["name"] = new_name

    def trails(self):
        """Gives each context's name, with its own and those of all that contain it."""
        names = {context["id"]: name for name, context in self.seen.items()}

        def trail(name):
            parent_id = self.seen[name].get("parent_id")
            return [name] + (trail(names[parent_id]) if parent_id else [])

        return {name: trail(name) for name in self.seen}

    def would_clash(self, name, parent):
        trails = self.trails()
        moved = {keys for it in trails if name in trails[it] for keys in self.approved.get(it, [])}
        around = {keys for it in trails[parent] for keys in self.approved.get(it, [])}
        return any(keys[:steps] in others for some, others in [(moved, around), (around, moved)]
                   for keys in some for steps in range(1, len(keys) + 1))

    def print_times(self):
        for export, taken in self.longest.items():
            print(f"{export}: {taken:.2f} s at most")
