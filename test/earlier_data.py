#!/usr/bin/env python3
"""Starts the built server on data that the program saved at commit a2613ac, which today's would
refuse to save: Ann joined by herself, her Ctrl+K then Insert+T is approved though Reader takes
Insert+T, and some names have two spaces or are just U+200B."""
from built_server import call, running, sign_in, unpack_sample

UNSEEN = "\u200b"


def context_names():
    return sorted(it["name"] for it in call("", "contexts/list"))


def check_approval(ann, eve):
    listed = next(it for it in call(ann, "queue/list") if it["purpose"] == "Retitle")
    assert listed["verdict"]["standing"] == "intercepted", listed

    editor = next(it["id"] for it in call("", "contexts/list") if it["name"] == "Text editor")
    active = call("", "in_effect/keys", context_id=editor)
    assert [it["intercepted_by"] for it in active if it["entry"]["holder"] == "approved"] == [["Reader"]]

    # This needs the index of steps, which the data was saved without.
    reader = next(it["id"] for it in call(eve, "tools/list") if it["details"]["name"] == "Reader")
    caught = {it["purpose"]: it["caught"] for it in call(eve, "tools/keys_of", id=reader)}
    assert caught["Read the title"] == [{"id": listed["version"]["id"], "purpose": "Retitle", "is_approved": True}]


def check_names(ann, eve):
    """They stay through other edits, and can be mended."""
    assert context_names() == ["Text  editor", "Text editor", "Web content", "Whole desktop", UNSEEN]
    ids = {it["name"]: it["id"] for it in call("", "contexts/list")}
    for name in ["Text  editor", UNSEEN]:
        assert call(eve, "contexts/rename", id=ids[name], name={"was": name, "now": name}) == name
    call(eve, "contexts/rename", id=ids[UNSEEN], name={"was": UNSEEN, "now": "Files"})
    assert context_names() == ["Files", "Text  editor", "Text editor", "Web content", "Whole desktop"]

    lens = next(it for it in call(eve, "tools/list") if it["details"]["name"] == "Big  lens")
    details = lens["details"] | {"kind": "magnifier"}
    assert call(eve, "tools/update", id=lens["id"], details={"was": lens["details"], "now": details}) == details

    blank = next(it["version"]["id"] for it in call(ann, "queue/list") if it["team"] == it["purpose"] == UNSEEN)
    was = call(ann, "proposals/one", id=blank)["request"]
    now = was | {"keys": "F3"}
    assert call(ann, "proposing/revise", id=blank, request={"was": was, "now": now}) == now


unpack_sample(__file__)
with running():
    people = sign_in("ann@example.com"), sign_in("eve@example.com")
    check_approval(*people)
    check_names(*people)
