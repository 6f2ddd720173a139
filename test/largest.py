#!/usr/bin/env python3
"""Runs the built server on the largest pipelines, proposals and templates that it allows.

An argument sets how many full pipelines share one template, which slow/full-catalog.sh raises to
the limit.
"""
import sys

from harness import MAX_BYTES, MAX_RUNS, MAX_STEPS
from harness import add_entries, add_pipeline, agree, call, compact, dissolve, expansions, propose
from harness import server, steps_with

USERS = int(sys.argv[1]) if len(sys.argv) > 1 else 40


def full_steps(action, variant):
    """The most steps, each with as many small settings as fit. Two of them are the variant's own."""
    steps = []
    for at in range(MAX_STEPS):
        settings = {f"k{n}": "v" for n in range(42)}
        settings["own"] = settings[f"x{variant % 20}"] = f"{variant}"
        if at > 0:
            settings["in"] = {"step": f"s{at - 1}", "output": "o"}
        steps.append({"name": f"s{at}", "action": action(at), "settings": settings})
    assert 0.95 * MAX_BYTES < sum(len(compact(step)) for step in steps) <= MAX_BYTES
    return steps


def longest_runs():
    """Each run is a whole pipeline, and there are more of them than one proposal holds."""
    what = "longest runs"
    ids = [add_pipeline(f"long {n}", full_steps(lambda _: "a", n)) for n in range(36)]
    before = expansions(ids)
    proposal = propose(what, ids[0], f"s{MAX_STEPS - 1}")
    assert proposal["is_partial"] and len(proposal["runs"]) >= 32
    dissolve(what, agree(what, proposal), ids, before)

    # With one action throughout, half a pipeline has to be compared at every position.
    assert len(propose("most comparisons", ids[0], "s249")["runs"]) >= 64

    what = "most runs in one pipeline"
    proposal = propose(what, ids[0], "s0")
    assert len(proposal["runs"]) == MAX_RUNS
    dissolve(what, agree(what, proposal), ids, before)


def one_difference_a_step():
    """Each run differs from the first in one setting of every step, so they all are parameters."""
    what = "one difference"

    def steps_of(n):
        settings = {f"k{k}": "w" if k + 1 == n else "v" for k in range(33)}
        return steps_with(what, [settings] * MAX_STEPS)

    ids = [add_pipeline(f"{what} {n}", steps_of(n)) for n in range(44)]
    before = expansions(ids)
    proposal = propose(what, ids[0], f"s{MAX_STEPS - 1}")
    dissolve(what, agree(what, proposal), ids, before)


def most_users():
    """Full pipelines share their first step. Those past a proposal's limit use it by hand."""
    what = f"{USERS} users"
    steps_of = lambda n: full_steps(lambda at: "b" if at == 0 else "c", n)
    ids = [add_pipeline(f"user {n}", steps_of(n)) for n in range(min(USERS, MAX_RUNS))]
    before = expansions(ids)
    proposal = propose(what, ids[0], "s0")
    assert len(proposal["runs"]) == len(ids)
    template_id = agree(what, proposal)

    entries = call("GET", f"/pipelines/{ids[0]}")["entries"]
    for n in range(len(ids), USERS):
        ids.append(add_entries(f"user {n}", entries))
        before.append(before[0])
    dissolve(what, template_id, ids, before)


with server():
    longest_runs()
    one_difference_a_step()
    most_users()
