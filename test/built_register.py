"""Fills the built server's register and times calls to it, for the scripts that need a large one."""
import concurrent.futures
import itertools
import string
import time

from built_server import add_person, call, post

USUAL_KEYS = [f"Ctrl+{key}" for key in string.ascii_uppercase + "0123"]
LONG_NOTE = "n" * 2000


def ribbon(count, start="Alt"):
    letters = itertools.islice(itertools.product(string.ascii_uppercase, repeat=3), count)
    return [" then ".join([start, *three]) for three in letters]


def group_of(ids, revision=1):
    return [{"id": it, "revision": revision} for it in ids]


class Register:
    """Eve is an engineer, and Ann is a member. Contexts go by their first names, and `seen` has each
    as Eve's page would. `times` has all that was timed, in seconds."""

    def __init__(self):
        self.eve, self.ann = add_person("Eve", "engineer"), add_person("Ann", "member")
        self.seen = {"Whole desktop": {"id": call(self.eve, "contexts/add", name="Whole desktop")}}
        self.approved, self.times = {}, {}
        self.add("Text editor")
        self.add("Web content")
        self.discussed = self.propose("Super+L", "Text editor", author=self.ann)

    def id_of(self, name):
        return self.seen[name]["id"]

    def add(self, name, parent="Whole desktop"):
        """Returns the name."""
        context = {"name": name, "parent_id": self.id_of(parent)}
        self.seen[name] = context | {"id": call(self.eve, "contexts/add", **context)}
        return name

    def add_tool(self, name, context, lines):
        """Adds a tool that takes the keys in these lines, and returns its id."""
        tool = call(self.eve, "tools/add", details={"name": name, "kind": "screen_reader"})
        call(self.eve, "tools/reserve_list", id=tool, context_id=self.id_of(context), list="\n".join(lines))
        return tool

    def propose(self, keys, context, author=None):
        """Returns the proposal's id. It's Eve's by default, since she has no daily limit."""
        request = {"purpose": "Act", "team": "Apps", "context_id": self.id_of(context), "keys": keys, "note": LONG_NOTE}
        return call(author or self.eve, "proposing/propose", request=request)

    def pasted(self, lines, context, team="Apps", note=""):
        return {"list": "\n".join(lines), "team": team, "context_id": self.id_of(context), "note": note}

    def send_lists(self, lines, context, note=""):
        """Has Eve propose them 500 at a time, and yields each list's new proposals as a group."""
        for start in range(0, len(lines), 500):
            pasted = self.pasted(lines[start:start + 500], context, note=note)
            yield group_of(call(self.eve, "lists/send", pasted=pasted)["ids"])

    def settle(self, keys_by_context, seconds=2):
        """Proposes and approves them all. `seconds` is for each group of 500."""
        lines = [f"{keys}\tAct in {name}\t{self.seen[name].get('name', '')}"
                 for name, sequences in keys_by_context.items() for keys in sequences]
        for name, sequences in keys_by_context.items():
            self.approved.setdefault(name, []).extend(tuple(keys.split(" then ")) for keys in sequences)
        for group in self.send_lists(lines, "Whole desktop"):
            reply = self.promptly(seconds, "groups/approve", group=group)
            assert reply.status == 200, reply.body

    def timed(self, label, work):
        """Returns what `work` does."""
        start = time.monotonic()
        result = work()
        self.times.setdefault(label, []).append(time.monotonic() - start)
        return result

    def promptly(self, seconds, export, **arguments):
        """Nobody else can save during a change, so each has to be quick. This returns the reply to
        Eve's call, once it and a comment that Ann sends meanwhile are answered."""
        def change_and_comment():
            with concurrent.futures.ThreadPoolExecutor() as pool:
                change = pool.submit(post, self.eve, export, **arguments)
                time.sleep(0.005)
                call(self.ann, "history/comment", id=self.discussed, message="Any news?")
            return change.result()

        reply = self.timed(export, change_and_comment)
        taken = self.times[export][-1]
        assert taken < seconds, (export, arguments, taken)
        return reply

    def move(self, name, parent, seconds=1):
        """Returns the refusal, or "" if there's none."""
        parent_id = self.id_of(parent)
        reply = self.promptly(seconds, "contexts/move", seen=self.seen[name], parent_id=parent_id)
        assert reply.status in (200, 400), reply.body
        if reply.status == 200:
            self.seen[name]["parent_id"] = parent_id
        assert self.seen[name] in call("", "contexts/list")
        return "" if reply.status == 200 else reply.body.decode()

    def rename(self, name, new_name):
        context = self.seen[name]
        reply = self.promptly(0.5, "contexts/rename", id=context["id"], name={"was": context["name"], "now": new_name})
        assert reply.status == 200, reply.body
        context["name"] = new_name

    def trails(self):
        """Gives each context's name, with its own and those of all that contain it."""
        names = {context["id"]: name for name, context in self.seen.items()}

        def trail(name):
            parent_id = self.seen[name].get("parent_id")
            return [name] + (trail(names[parent_id]) if parent_id else [])

        return {name: trail(name) for name in self.seen}

    def would_clash(self, name, parent):
        trails = self.trails()
        moved = {keys for it in trails if name in trails[it] for keys in self.approved.get(it, [])}
        around = {keys for it in trails[parent] for keys in self.approved.get(it, [])}
        return any(keys[:steps] in others for some, others in [(moved, around), (around, moved)]
                   for keys in some for steps in range(1, len(keys) + 1))

    def print_times(self):
        for label, times in self.times.items():
            print(f"{label}: {max(times):.2f} s at most")
