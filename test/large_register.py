#!/usr/bin/env python3
"""Tries the built server on the most that people can give it, and prints how long each part takes.

Each check adds its own contexts, and keeps its proposals and its tools' keys inside those. So any of
them can run alone, or in another order. They share a server so that the later ones have more load."""
import concurrent.futures
import random

from built_register import LONG_NOTE, Register, group_of
from built_server import call, post, running

LONGEST_LIST = 500  # That's also the largest group.
MOST_NAMED = 20  # A refusal or a tool's key names this many proposals, and counts the rest.
CROWD = 6000
WIDE = "\U0001f600"


def in_threads(work, items):
    with concurrent.futures.ThreadPoolExecutor(8) as pool:
        return list(pool.map(work, items))


def digits(number):
    """Gives three steps, such as "0, 4, 2"."""
    return ", ".join(f"{number:03}")


def verdicts_on(register, ids):
    """Gives these proposals' verdicts, from the list of all of them."""
    listed = register.timed("listing the proposals", lambda: call(register.eve, "queue/list"))
    verdicts = {it["version"]["id"]: it["verdict"] for it in listed}
    return [verdicts[it] for it in ids]


def check_racing_approvals(register):
    """Approves a whole system's shortcuts from several threads, and checks that by the brief's rule."""
    draw, contexts = random.Random(1), [register.add("System")]
    for number in range(300):
        # This is about the longest name, since its first character is 18 when it's normalized.
        contexts.append(register.add("\ufdfa" * 57 + str(number), draw.choice(contexts)))
    trails = register.trails()

    def draw_shortcut():
        steps = [f"Ctrl+{draw.choice('ABCDEFGHIJ')}" for _ in range(draw.randint(1, 3))]
        return " ".join(steps), draw.choice(contexts)

    def clash(one, other):
        (keys, context), (other_keys, other_context) = one, other
        return (keys.startswith(other_keys) or other_keys.startswith(keys)) and (
            context in trails[other_context] or other_context in trails[context])

    # Sorting puts rivals next to each other, so that their approvals race.
    shortcuts = sorted((draw_shortcut() for _ in range(3000)), key=lambda it: it[0])
    ids = register.timed("proposing", lambda: in_threads(lambda it: register.propose(*it), shortcuts))
    replies = register.timed("approving", lambda: in_threads(
        lambda seen: post(register.eve, "decisions/approve", seen=seen), group_of(ids)))

    approved = [shortcut for shortcut, reply in zip(shortcuts, replies) if reply.status == 200]
    for shortcut, reply in zip(shortcuts, replies):
        has_rival = any(other is not shortcut and clash(shortcut, other) for other in approved)
        assert b"can't be approved" in reply.body if has_rival else reply.status == 200, reply.body

    assert [it["standing"] == "in_effect" for it in verdicts_on(register, ids)] == [it.status == 200 for it in replies]
    deepest = max(contexts, key=lambda it: len(trails[it]))
    active = register.timed("keys in effect", lambda: call("", "in_effect/keys", context_id=register.id_of(deepest)))
    assert len(active) == sum(context in trails[deepest] for _, context in approved)
    print(f"{len(approved)} of {len(shortcuts)} were approved.")


def check_longest_tool_list(register):
    """Each line's keys can have 400 bytes, and its purpose 100 characters."""
    held = "Right Command + Left Control + Right Option + Left Shift + Caps Lock + Ins + "
    numbers = [f"{number:05}" for number in range(LONGEST_LIST)]
    lines = [", ".join(held + digit for digit in number).ljust(400) + ": " + "p" * 100 for number in numbers]
    context = register.add("Read aloud")
    tool = register.timed("pasting a tool's list", lambda: register.add_tool("Lector", context, lines))

    modifiers = ["Super", "Ctrl", "Alt", "Shift", "CapsLock", "Insert"]
    assert [it["keys"] for it in call(register.eve, "tools/keys_of", id=tool)] == [
        [{"held": modifiers, "key": digit} for digit in number] for number in numbers]


def check_longest_discussion(register):
    """A proposal's page has to open whatever is said on it, since that's where it's revoked."""
    proposal = register.propose("F1", register.add("Discussed"))
    in_threads(lambda _: call(register.eve, "history/comment", id=proposal, message=WIDE * 2000), range(20_000))
    register.timed("reading a history", lambda: call(register.eve, "history/events", id=proposal))


def add_crowd(register, key, context):
    """Leaves CROWD proposals waiting for one key, and returns them in groups. Eve makes them all, in
    place of many members."""
    lines = [f"{key}: Act {number}" for number in range(CROWD)]
    return list(register.send_lists(lines, context, note=LONG_NOTE))


def decline_crowd(register, crowd):
    """Each crowd adds seconds to the list of proposals, as README.md says, so no check leaves one."""
    for group in crowd:
        call(register.eve, "groups/decline", group=group, reason="No.")


def add_layers(register, key, context):
    """Adds a tool that takes LONGEST_LIST sequences: the key, and then the `digits` of 0, 1 and so on."""
    lines = [f"{key}, {digits(number)}: Jump" for number in range(LONGEST_LIST)]
    return register.add_tool(f"Layers on {key}", context, lines)


def check_crowded_key(register):
    """Thousands of proposals wait for F9. That mustn't slow a change down, or stop a tool's keys from
    loading."""
    eve, crowded, spare = register.eve, register.add("Crowded for F9"), register.add("Spare")
    apps = [register.add(f"App {number}") for number in range(300)]
    for name in apps:
        call(eve, "decisions/approve", seen={"id": register.propose("F9", name), "revision": 1})
    app = register.seen[apps[-1]]

    def move():
        call(eve, "contexts/move", seen=app, parent_id=app["parent_id"])

    def rename():
        for was, now in [(app["name"], "Renamed"), ("Renamed", app["name"])] * 25:
            call(eve, "contexts/rename", id=app["id"], name={"was": was, "now": now})

    def decide():
        for _ in range(50):
            proposal = register.propose("F9", spare)
            call(eve, "decisions/approve", seen={"id": proposal, "revision": 1})
            call(eve, "decisions/revoke", seen={"id": proposal, "revision": 2}, reason="No.")

    def least_time(change, when):
        """The best of three, since the machine may be busy."""
        label = f"{change.__name__} {when}"
        for _ in range(3):
            register.timed(label, change)
        return min(register.times[label])

    # These are the changes that check for two approved shortcuts that clash.
    usual_times = {change: least_time(change, "before the crowd") for change in [move, rename, decide]}
    crowd = add_crowd(register, "F9", crowded)
    for change, before in usual_times.items():
        after = least_time(change, "with the crowd")
        assert after <= 3 * before + 0.2, (change.__name__, before, after)

    tool = add_layers(register, "F9", crowded)
    assert len(register.timed("listing a tool's keys", lambda: call(eve, "tools/keys_of", id=tool))) == LONGEST_LIST

    # Each of the tool's keys catches all of the crowd, and also all of these, at their fifth step.
    late = in_threads(lambda number: register.propose(f"F8, {digits(number)}, F9", crowded), range(1000))
    taken = register.timed("listing them with later steps", lambda: call(eve, "tools/keys_of", id=tool))
    assert [(it["caught_count"], len(it["caught"])) for it in taken] == [(CROWD + len(late), MOST_NAMED)] * LONGEST_LIST
    verdicts = verdicts_on(register, late)
    assert {(it["conflict_count"], it["conflicts"][0]["step"]) for it in verdicts} == {(LONGEST_LIST, 4)}
    assert post(eve, "decisions/approve", seen={"id": late[0], "revision": 1}).body.count(b"at step 5") == 1
    decline_crowd(register, crowd)


def send_longest_list(register, key, context):
    """Checks and sends the longest lines, with the longest note. They all start with the key, and don't
    clash with each other. Returns the verdicts that the check showed, and the new proposals' ids."""
    lines = [f"{key}, {digits(number)}".ljust(400) + f"\t{WIDE * 100}\t{context}" for number in range(LONGEST_LIST)]
    pasted = register.pasted(lines, context, team=WIDE * 60, note=WIDE * 2000)
    checked = register.timed("checking a list", lambda: call(register.eve, "lists/check", pasted=pasted))
    sent = register.timed("sending it", lambda: call(register.eve, "lists/send", pasted=pasted))
    again = register.timed("sending it again", lambda: call(register.eve, "lists/send", pasted=pasted))
    assert again == {"ids": [], "skipped": LONGEST_LIST}
    return [line["verdict"] for line in checked["new"]], sent["ids"]


def check_largest_groups(register):
    def act(export, group, **arguments):
        register.timed(export, lambda: call(register.eve, export, group=group, **arguments))

    def expect_all_refused(export, group):
        refusal = register.timed(f"refusing {export}", lambda: post(register.eve, export, group=group))
        assert refusal.status == 400 and f"And {len(group) - MOST_NAMED} more." in refusal.body.decode(), refusal.body

    crowded = register.add("Crowded for F7")
    crowd = add_crowd(register, "F7", crowded)
    add_layers(register, "F7", crowded)

    # Each line clashes with all of the crowd, and with the one of the tool's keys that it equals.
    verdicts, ids = send_longest_list(register, "F7", crowded)
    assert [(it["standing"], it["conflict_count"]) for it in verdicts] == [("unreachable", CROWD + 1)] * LONGEST_LIST
    expect_all_refused("groups/approve", group_of(ids))
    act("groups/decline", group_of(ids), reason=WIDE * 2000)

    # Each suite gets the same sequences, which all start alike.
    for number in range(4):
        suite = register.add(f"Suite {number}")
        verdicts, ids = send_longest_list(register, "F10", suite)
        assert [it["standing"] for it in verdicts] == ["clear"] * LONGEST_LIST
        act("groups/approve", group_of(ids))
        assert len(call("", "in_effect/keys", context_id=register.id_of(suite))) == LONGEST_LIST

    # The last suite's are withdrawn, and then put back. Each change is a new revision.
    act("groups/withdraw", group_of(ids, revision=2))
    act("groups/undo_withdrawal", group_of(ids, revision=3))
    assert [it["standing"] for it in verdicts_on(register, ids)] == ["clear"] * LONGEST_LIST
    expect_all_refused("groups/undo_withdrawal", group_of(ids, revision=3))
    decline_crowd(register, crowd)


with running():
    large = Register()
    check_racing_approvals(large)
    check_longest_tool_list(large)
    check_longest_discussion(large)
    check_crowded_key(large)
    check_largest_groups(large)
    large.print_times()
