#!/usr/bin/env python3
"""Proposes a run in a catalog of 10,000 pipelines, while a member keeps saving an unrelated one.

README.md says how to run it.
"""
import os
import sys

sys.path.insert(0, os.path.join(os.path.dirname(os.path.abspath(__file__)), "../test"))
from harness import add_entries, add_member, add_pipeline, add_template, attempt, expect_replies
from harness import fetch_and_build, parsed, server, steady_edits, steps_with, use

SETTINGS = {f"k{n}": f"v{n}" for n in range(8)}
OTHERS = steps_with("other", [SETTINGS] * 150)


def add(n, owner):
    """One in 250 has the run."""
    fetch, build = fetch_and_build(f"p{n}")
    steps = [fetch, *OTHERS, build] if n % 250 else [fetch, build, *OTHERS]
    return add_pipeline(f"p{n}", steps, owner)


def propose(what, seconds):
    run = {"name": what, "pipeline_id": ids[0], "first_step": "fetch", "last_step": "build"}
    reply = attempt("POST", "/proposals", run, owners[0])
    expect_replies(what, [reply], [201], seconds)
    assert [run["pipeline_id"] for run in parsed(reply)["runs"]] == ids[::250]
    return reply.seconds


with server():
    owners, editor = [add_member(f"member {n}") for n in range(20)], add_member("editor")
    template_id = add_template("other template", [{}], [{}])
    unrelated = add_entries("unrelated", [use(template_id, "s")], editor)
    ids = [add(n, owners[n % 20]) for n in range(10_000)]

    alone = propose("with no edits", 300)
    with steady_edits(unrelated, editor, 5) as edits:
        for _ in range(3):
            propose("beside edits", 2 * alone)
    expect_replies("the edits", edits, [200], 2)
