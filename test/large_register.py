#!/usr/bin/env python3
"""Fills the built server with a whole system's shortcuts, approves them all from several threads at
once, and checks the outcome against the brief's rule. Then it pastes the longest list of a tool's
keys, piles up what members can add, and tries the largest lists and groups on top of all that. It
prints how long each part takes."""
import concurrent.futures
import random
import time
import timeit

from built_server import add_person, call, post, running, sign_in


def timed(label, work):
    start = time.monotonic()
    result = work()
    print(f"{label}: {time.monotonic() - start:.2f} s")
    return result


def in_threads(work, items):
    with concurrent.futures.ThreadPoolExecutor(8) as pool:
        return list(pool.map(work, items))


def add_contexts(eve, draw):
    """Returns each context's id, with the ids of itself and those that contain it."""
    top = call(eve, "contexts/add", name="Desktop")
    around = {top: {top}}
    for number in range(300):
        parent = draw.choice(list(around))
        # This is about the longest name, since its first character is 18 when it's normalized.
        child = call(eve, "contexts/add", parent_id=parent, name="\ufdfa" * 57 + str(number))
        around[child] = around[parent] | {child}
    return around


def draw_request(draw, contexts):
    steps = [f"Ctrl+{draw.choice('ABCDEFGHIJ')}" for _ in range(draw.randint(1, 3))]
    return {"purpose": "Act", "team": "Apps", "context_id": draw.choice(contexts),
            "keys": " ".join(steps), "note": "n" * 2000}


def clash(around, a, b):
    return (a["keys"].startswith(b["keys"]) or b["keys"].startswith(a["keys"])) and (
        a["context_id"] in around[b["context_id"]] or b["context_id"] in around[a["context_id"]])


def check_large_register():
    eve, draw = add_person("Eve", "engineer"), random.Random(1)
    around = add_contexts(eve, draw)

    # Sorting puts rivals next to each other, so that their approvals race.
    requests = sorted((draw_request(draw, list(around)) for _ in range(3000)), key=lambda it: it["keys"])
    ids = timed("proposing", lambda: in_threads(lambda it: call(eve, "proposing/propose", request=it), requests))
    replies = timed("approving", lambda: in_threads(
        lambda it: post(eve, "decisions/approve", seen={"id": it, "revision": 1}), ids))

    approved = [request for request, reply in zip(requests, replies) if reply.status == 200]
    for request, reply in zip(requests, replies):
        has_rival = any(other is not request and clash(around, request, other) for other in approved)
        assert b"can't be approved" in reply.body if has_rival else reply.status == 200, reply.body

    listed = timed("listing", lambda: call(eve, "queue/list"))
    assert sum(it["verdict"]["standing"] == "in_effect" for it in listed) == len(approved)
    deepest = max(around, key=lambda it: len(around[it]))
    active = timed("keys in effect", lambda: call("", "in_effect/keys", context_id=deepest))
    assert len(active) == sum(it["context_id"] in around[deepest] for it in approved)
    print(f"{len(approved)} of {len(requests)} were approved.")


def check_longest_list():
    """A list can have 500 lines, and each line's keys can have 400 bytes."""
    eve = sign_in("eve@example.com")
    tool = call(eve, "tools/add", details={"name": "Lector", "kind": "screen_reader"})
    context = call(eve, "contexts/list")[0]["id"]
    held = "Right Command + Left Control + Right Option + Left Shift + Caps Lock + Ins + "
    numbers = [f"{number:05}" for number in range(500)]
    lines = [", ".join(held + digit for digit in number).ljust(400) + ": " + "p" * 100 for number in numbers]
    timed("pasting", lambda: call(eve, "tools/reserve_list", id=tool, context_id=context, list="\n".join(lines)))

    modifiers = ["Super", "Ctrl", "Alt", "Shift", "CapsLock", "Insert"]
    assert [it["keys"] for it in call(eve, "tools/keys_of", id=tool)] == [
        [{"held": modifiers, "key": digit} for digit in number] for number in numbers]


def check_longest_discussion():
    """A proposal's page has to open whatever is said on it, since that's where it's revoked."""
    eve = sign_in("eve@example.com")
    proposal = call(eve, "queue/list")[0]["version"]["id"]
    in_threads(lambda _: call(eve, "history/comment", id=proposal, message="\U0001f600" * 2000), range(20_000))
    timed("reading a history", lambda: call(eve, "history/events", id=proposal))


def propose(eve, keys, context):
    request = {"purpose": "Act", "team": "Apps", "context_id": context, "keys": keys, "note": "n" * 2000}
    return call(eve, "proposing/propose", request=request)


def least_time(work):
    """The best of three, since the machine may be busy."""
    return min(timeit.repeat(work, number=1, repeat=3))


def check_crowded_key():
    """Thousands of proposals wait for F9, which starts 500 of a tool's sequences. Eve makes them all,
    in place of many members."""
    eve = sign_in("eve@example.com")
    top = next(it["id"] for it in call(eve, "contexts/list") if it["name"] == "Desktop")
    crowded = call(eve, "contexts/add", parent_id=top, name="Crowded")
    spare = call(eve, "contexts/add", parent_id=top, name="Spare")
    for number in range(300):
        app = {"name": f"App {number}", "parent_id": top}
        app["id"] = call(eve, "contexts/add", **app)
        call(eve, "decisions/approve", seen={"id": propose(eve, "F9", app["id"]), "revision": 1})

    def move():
        call(eve, "contexts/move", seen=app, parent_id=top)

    def rename():
        for was, now in [(app["name"], "Renamed"), ("Renamed", app["name"])] * 25:
            call(eve, "contexts/rename", id=app["id"], name={"was": was, "now": now})

    def decide():
        for _ in range(50):
            proposal = propose(eve, "F9", spare)
            call(eve, "decisions/approve", seen={"id": proposal, "revision": 1})
            call(eve, "decisions/revoke", seen={"id": proposal, "revision": 2}, reason="No.")

    # Nobody else can save during a change, so what members leave waiting mustn't slow one down.
    # These are the changes that check for two approved shortcuts that clash.
    usual_times = {change: least_time(change) for change in [move, rename, decide]}
    in_threads(lambda _: propose(eve, "F9", crowded), range(6000))
    slowed = []
    for change, before in usual_times.items():
        after = least_time(change)
        print(f"{change.__name__}: {before:.2f} s, and then {after:.2f} s")
        if after > 3 * before + 0.2:
            slowed.append(change.__name__)
    assert not slowed, slowed

    tool = call(eve, "tools/add", details={"name": "Layers", "kind": "other"})
    lines = [f"F9 {' '.join(f'{number:03}')}: Jump" for number in range(500)]
    call(eve, "tools/reserve_list", id=tool, context_id=crowded, list="\n".join(lines))
    assert len(timed("listing a tool's keys", lambda: call(eve, "tools/keys_of", id=tool))) == 500

    # Each of those 500 also catches these, at their last step.
    late = in_threads(lambda number: propose(eve, f"F8 {' '.join(f'{number:03}')} F9", crowded), range(1000))
    taken = timed("listing them with later steps", lambda: call(eve, "tools/keys_of", id=tool))
    assert [(it["caught_count"], len(it["caught"])) for it in taken] == [(7000, 20)] * 500
    verdicts = {it["version"]["id"]: it["verdict"] for it in timed("listing", lambda: call(eve, "queue/list"))}
    assert {(verdicts[it]["conflict_count"], verdicts[it]["conflicts"][0]["step"]) for it in late} == {(500, 4)}
    assert post(eve, "decisions/approve", seen={"id": late[0], "revision": 1}).body.count(b"at step 5") == 1


def send_longest_list(eve, context, start):
    """Checks and sends 500 of the longest lines, with the longest note. They all start with the same
    keys, and don't clash with each other. Returns what the check showed, and the new group."""
    wide = "\U0001f600"
    lines = [f"{start}, {', '.join(f'{number:03}')}".ljust(400)
             + f"\t{wide * 100}\t{context['name']}" for number in range(500)]
    pasted = {"list": "\n".join(lines), "team": wide * 60, "context_id": context["id"], "note": wide * 2000}
    checked = timed("checking a list", lambda: call(eve, "lists/check", pasted=pasted))
    ids = timed("sending it", lambda: call(eve, "lists/send", pasted=pasted))["ids"]
    assert timed("sending it again", lambda: call(eve, "lists/send", pasted=pasted)) == {"ids": [], "skipped": 500}
    return [line["verdict"] for line in checked["new"]], [{"id": it, "revision": 1} for it in ids]


def check_largest_groups():
    eve = sign_in("eve@example.com")
    contexts = {it["name"]: it for it in call(eve, "contexts/list")}

    verdicts, group = send_longest_list(eve, contexts["Crowded"], "F9")
    assert [(it["standing"], it["conflict_count"]) for it in verdicts] == [("unreachable", 6001)] * 500
    refusal = timed("refusing a group", lambda: post(eve, "groups/approve", group=group))
    assert refusal.status == 400 and b"And 480 more." in refusal.body, refusal.body
    timed("declining it", lambda: call(eve, "groups/decline", group=group, reason="\U0001f600" * 2000))

    # Each app gets the same 500, which all start alike.
    for number in range(4):
        verdicts, group = send_longest_list(eve, contexts[f"App {number}"], "F10")
        assert [it["standing"] for it in verdicts] == ["clear"] * 500
        timed("approving it", lambda: call(eve, "groups/approve", group=group))
    assert len(call("", "in_effect/keys", context_id=contexts["App 3"]["id"])) >= 500
    timed("withdrawing it", lambda: call(eve, "groups/withdraw", group=[it | {"revision": 2} for it in group]))

    withdrawn = [it | {"revision": 3} for it in group]
    timed("undoing that", lambda: call(eve, "groups/undo_withdrawal", group=withdrawn))
    standings = {it["version"]["id"]: it["verdict"]["standing"] for it in call(eve, "queue/list")}
    assert [standings[it["id"]] for it in group] == ["clear"] * 500
    refusal = timed("refusing to undo it again", lambda: post(eve, "groups/undo_withdrawal", group=withdrawn))
    assert refusal.status == 400 and b"And 480 more." in refusal.body, refusal.body


with running():
    check_large_register()
    check_longest_list()
    check_longest_discussion()
    check_crowded_key()
    check_largest_groups()
