#!/usr/bin/env python3
"""Owners leave the proposals that have the most bytes, and the most runs, owners and parameters."""
from harness import MAX_BYTES, MAX_RUNS, NAMES, WIDTHS, FullProposal
from harness import add_member, add_pipeline, agree, compact, expansions, propose, server, timed


def leave(what, proposal, token):
    return timed(f"{what}, left", "POST", f"/proposals/{proposal['id']}/leave", token=token)


def slots(proposal):
    return [slot for step in proposal["template"]["steps"] for slot in step["settings"].values()]


def all_arguments(width):
    """Every setting is a parameter until the first run goes, since only that one differs."""
    tokens = [add_member("first"), add_member("second")]
    full = FullProposal.of_arguments(width, tokens=tokens)
    what, before = full.what, expansions(full.ids[:4])
    proposal = full.propose()
    assert len(proposal["runs"]) == len(full.ids)

    left = leave(what, proposal, tokens[1])
    assert left["template"] == proposal["template"]
    assert left["runs"] == proposal["runs"][:1] + proposal["runs"][2:]

    left = leave(what, proposal, tokens[0])
    assert slots(left) == [{"fixed": "w"}] * len(slots(proposal))
    assert agree(what, left) and expansions(full.ids[:4]) == before


def most_owners():
    """Each run has its own owner, and settings of its own that nearly fill the template."""
    what, width = "most owners", 116
    tokens = [add_member(f"member {n}") for n in range(MAX_RUNS)]
    settings_of = lambda n: dict.fromkeys(NAMES[n * width : (n + 1) * width], "")
    step_of = lambda n: {"name": "s0", "action": what, "settings": settings_of(n)}
    ids = [add_pipeline(f"{what} {n}", [step_of(n)], token) for n, token in enumerate(tokens)]
    proposal = propose(what, ids[0], "s0", max_differences=MAX_BYTES)
    assert len(proposal["owners"]) == MAX_RUNS and len(compact(proposal["template"])) > 1_000_000

    left = leave(what, proposal, tokens[0])
    assert left["runs"] == proposal["runs"][1:] and left["owners"] == proposal["owners"][1:]
    assert slots(left) == ["parameter"] * (width * (MAX_RUNS - 1))


with server():
    for width in WIDTHS:
        all_arguments(width)
    most_owners()
