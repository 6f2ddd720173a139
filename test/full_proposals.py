#!/usr/bin/env python3
"""Each route of a proposal works at its limit in bytes, however those are split into settings."""
from harness import NAMES, WIDTHS, FullProposal, agree, dissolve, expansions, fill, server, timed


def all_arguments(width):
    full = FullProposal.of_arguments(width, extra=1)
    what, before = full.what, expansions(full.ids)

    proposal = full.propose()
    assert proposal["is_partial"] and len(proposal["runs"]) == len(full.ids) - 1
    path = f"/proposals/{proposal['id']}"
    assert timed(f"{what}, shown", "GET", path) == proposal
    assert timed(f"{what}, declined", "POST", f"{path}/decline")["status"] == "declined"
    dissolve(what, agree(what, full.propose()), full.ids, before)


def most_parameters():
    """No two runs share a setting, so their template is far too large."""
    what = "most parameters"
    steps_of = lambda n: fill(what, {NAMES[n] + name: "" for name in NAMES[:33]})
    assert FullProposal(what, steps_of, extra=1).propose(409)["code"] == "too_large"


with server():
    for width in WIDTHS:
        all_arguments(width)
    most_parameters()
