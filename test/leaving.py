#!/usr/bin/env python3
"""Owners leave the proposals that have the most bytes, and the most runs, owners and parameters."""
from harness import MAX_BYTES, MAX_RUN_BYTES, MAX_RUNS, NAMES, TOKEN
from harness import add_member, add_pipeline, agree, compact, expansions, fill, propose, server
from harness import timed


def leave(what, proposal, token):
    return timed(f"{what}, left", "POST", f"/proposals/{proposal['id']}/leave", token=token)


def slots(proposal):
    return [slot for step in proposal["template"]["steps"] for slot in step["settings"].values()]


def most_arguments(width):
    """Every setting is a parameter until the first run goes, since only that one differs."""
    what = f"{width} arguments a step"
    steps_of = lambda n: fill(NAMES[width], dict.fromkeys(NAMES[:width], "w" if n else "v"))
    count = MAX_RUN_BYTES // len(compact(steps_of(0)))
    tokens = [add_member("first"), add_member("second")] + [TOKEN] * (count - 2)
    ids = [add_pipeline(f"{what} {n}", steps_of(n), token) for n, token in enumerate(tokens)]
    before = expansions(ids[:4])
    proposal = propose(what, ids[0], steps_of(0)[-1]["name"], max_differences=MAX_BYTES)
    assert len(proposal["runs"]) == count

    left = leave(what, proposal, tokens[1])
    assert left["template"] == proposal["template"]
    assert left["runs"] == proposal["runs"][:1] + proposal["runs"][2:]

    left = leave(what, proposal, tokens[0])
    assert slots(left) == [{"fixed": "w"}] * len(slots(proposal))
    assert agree(what, left) and expansions(ids[:4]) == before


def most_owners():
    """Each run has its own owner, and settings of its own that nearly fill the template."""
    what, width = "most owners", 116
    tokens = [add_member(f"member {n}") for n in range(MAX_RUNS)]
    settings_of = lambda n: dict.fromkeys(NAMES[n * width : (n + 1) * width], "")
    step_of = lambda n: {"name": "s0", "action": what, "settings": settings_of(n)}
    ids = [add_pipeline(f"{what} {n}", [step_of(n)], token) for n, token in enumerate(tokens)]
    proposal = propose(what, ids[0], "s0", max_differences=MAX_BYTES)
    assert len(proposal["owners"]) == MAX_RUNS and len(compact(proposal["template"])) > 1_000_000

    left = leave(what, proposal, tokens[0])
    assert left["runs"] == proposal["runs"][1:] and left["owners"] == proposal["owners"][1:]
    assert slots(left) == ["parameter"] * (width * (MAX_RUNS - 1))


with server():
    # A map grows by doubling, so it wastes the most just past a power of two.
    for width in (2, 9, 65, 16385):
        most_arguments(width)
    most_owners()
