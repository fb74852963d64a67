#!/usr/bin/env python3
"""Undoes withdrawals that the program saved at commit ee25e6e, before any could be undone. Starting
from earlier_data.py's sample, Ann proposed Save and withdrew it with her other two: Retitle, which
was approved though Reader takes its keys, and one whose purpose and team are just U+200B."""
from built_server import call, running, sign_in, unpack_sample


def shown(ann, version):
    return call(ann, "proposals/one", id=version["id"])


unpack_sample(__file__)
with running():
    ann = sign_in("ann@example.com")
    versions = [it["version"] for it in call(ann, "queue/list")]
    before = [shown(ann, it) for it in versions]
    assert [it["verdict"]["standing"] for it in before] == ["withdrawn"] * 3

    call(ann, "proposing/undo_withdrawal", seen=versions[0])
    call(ann, "groups/undo_withdrawal", group=versions[1:])
    after = [shown(ann, it) for it in versions]
    assert [it["request"] for it in after] == [it["request"] for it in before]
    assert [(it["request"]["purpose"], it["verdict"]["standing"]) for it in after] == [
        ("Save", "clear"), ("\u200b", "clear"), ("Retitle", "unreachable")]
    for version in versions:
        events = call(ann, "history/events", id=version["id"])["items"]
        assert [(it["person"], it["deed"]) for it in events[-2:]] == [("Ann", "withdrew"), ("Ann", "undid_withdrawal")]
