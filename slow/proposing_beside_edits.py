#!/usr/bin/env python3
"""Proposes a run in a catalog of 10,000 pipelines, while a member keeps saving an unrelated one.

Like the scripts in test/, it needs PROGRAM, PORT, URL and an empty database in DATABASE_URL.
"""
import json
import os
import sys

sys.path.insert(0, os.path.join(os.path.dirname(os.path.abspath(__file__)), "../test"))
from harness import add_member, add_pipeline, add_unused_template, attempt, expect_replies
from harness import fetch_and_build, send, server, steady_edits

SETTINGS = {f"k{n}": f"v{n}" for n in range(8)}
OTHERS = [{"name": f"s{at}", "action": "other", "settings": SETTINGS} for at in range(150)]


def add(n, owner):
    """One in 250 has the run."""
    fetch, build = fetch_and_build(f"p{n}")
    steps = [fetch, *OTHERS, build] if n % 250 else [fetch, build, *OTHERS]
    return add_pipeline(f"p{n}", steps, owner)


def propose(what, seconds):
    run = {"name": what, "pipeline_id": ids[0], "first_step": "fetch", "last_step": "build"}
    reply = attempt("POST", "/proposals", run, owners[0])
    expect_replies(what, [reply], [201], seconds)
    assert [run["pipeline_id"] for run in json.loads(reply.text)["runs"]] == ids[::250]
    return reply.seconds


with server():
    owners, editor = [add_member(f"member {n}") for n in range(20)], add_member("editor")
    body = {"name": "unrelated", "entries": [add_unused_template("other template")]}
    unrelated = json.loads(send("POST", "/pipelines", body, 201, editor))["id"]
    ids = [add(n, owners[n % 20]) for n in range(10_000)]

    alone = propose("with no edits", 300)
    with steady_edits(unrelated, editor, 5) as edits:
        for _ in range(3):
            propose("beside edits", 2 * alone)
    expect_replies("the edits", edits, [200], 2)
