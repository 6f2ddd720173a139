#!/usr/bin/env python3
"""Each route of a proposal works at its limit in bytes, however those are split into settings."""
from harness import MAX_BYTES, MAX_RUN_BYTES, NAMES
from harness import add_pipeline, agree, compact, dissolve, expansions, fill, propose, server, timed


def add_runs(what, steps_of):
    """Adds a pipeline for each run that a proposal holds, and one more."""
    count = MAX_RUN_BYTES // len(compact(steps_of(0))) + 1
    return [add_pipeline(f"{what} {n}", steps_of(n)) for n in range(count)]


def all_arguments(width):
    what = f"{width} arguments a step"
    steps_of = lambda n: fill(NAMES[width], dict.fromkeys(NAMES[:width], "w" if n else "v"))
    ids = add_runs(what, steps_of)
    before = expansions(ids)
    draft = lambda: propose(what, ids[0], steps_of(0)[-1]["name"], max_differences=MAX_BYTES)

    proposal = draft()
    assert proposal["is_partial"] and len(proposal["runs"]) == len(ids) - 1
    path = f"/proposals/{proposal['id']}"
    assert timed(f"{what}, shown", "GET", path) == proposal
    assert timed(f"{what}, declined", "POST", f"{path}/decline")["status"] == "declined"
    dissolve(what, agree(what, draft()), ids, before)


def most_parameters():
    """No two runs share a setting, so their template is far too large."""
    what = "most parameters"
    steps_of = lambda n: fill(what, {NAMES[n] + name: "" for name in NAMES[:33]})
    ids = add_runs(what, steps_of)
    refusal = propose(what, ids[0], steps_of(0)[-1]["name"], 409, max_differences=MAX_BYTES)
    assert refusal["code"] == "too_large"


with server():
    # A map grows by doubling, so it wastes the most just past a power of two.
    for width in (2, 9, 65, 16385):
        all_arguments(width)
    most_parameters()
