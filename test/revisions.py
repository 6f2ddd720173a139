#!/usr/bin/env python3
"""Revises templates that have the most users, the most steps and the most parameters.

An argument sets how many users the larger pipelines have, which slow/full-revision.sh raises to the
limit.
"""
import sys
import time

from harness import MAX_BYTES, MAX_STEPS, MAX_USERS, NAMES, WIDE
from harness import add_entries, add_member, add_template, at_once, call, compact, expansions, send
from harness import server, timed, use

USERS = int(sys.argv[1]) if len(sys.argv) > 1 else 40


def propose_revision(what, template_id, added):
    """Keeps the template's step with another action, and adds these after it."""
    shown = call("GET", f"/templates/{template_id}")
    steps = [{**shown["template"]["steps"][0], "was": 0, "action": "revised"}] + added
    body = {"name": what, "version": shown["version"], "steps": steps}
    proposal = timed(f"{what}, proposed", "POST", f"/templates/{template_id}/revisions", body, 201)
    assert proposal["steps"] == steps
    return proposal["id"]


def previews(ids, proposal_id):
    return expansions(ids, f"?proposal={proposal_id}", at_most=8)


def revise(what, template_id, ids, added=[]):
    """Returns how many seconds it took to apply."""
    proposal_id = propose_revision(what, template_id, added)
    sample = ids[:: max(len(ids) // 10, 1)]
    before, previewed = expansions(sample), previews(sample, proposal_id)
    start = time.monotonic()
    applied = timed(f"{what}, revised", "POST", f"/proposals/{proposal_id}/agree")
    seconds = time.monotonic() - start
    assert applied["status"] == "applied" and expansions(sample) == previewed != before
    return seconds


def most_owners():
    """Each user has its own owner, and several of them act at a time."""
    what = "most owners"
    template_id = add_template(what, [{"x": "1"}], [{"x": "2"}])
    tokens = [add_member(f"member {n}") for n in range(MAX_USERS)]
    entries = [use(template_id, "s0", {"x": "3"})]
    ids = [add_entries(f"{what} {n}", entries, token) for n, token in enumerate(tokens)]
    proposal_id, other_id = (propose_revision(what, template_id, []) for _ in range(2))
    path = f"/proposals/{proposal_id}"

    def edit_and_agree(n):
        edit = {"version": 1, "name": f"edited {n}", "entries": entries}
        send("PUT", f"/pipelines/{ids[n]}", edit, token=tokens[n])
        return call("POST", f"{path}/agree", token=tokens[n])["status"]

    assert at_once(edit_and_agree, range(MAX_USERS), at_most=8) == ["open"] * MAX_USERS
    previewed = previews(ids, proposal_id)
    applied = timed(f"{what}, revised", "POST", f"{path}/agree")
    assert applied["status"] == "applied" and len(applied["owners"]) == MAX_USERS + 1
    assert expansions(ids) == previewed
    assert call("GET", f"/proposals/{other_id}")["status"] == "stale"


def most_new_steps():
    """They all have one label, and between them they fill each pipeline."""
    what = "most new steps"
    template_id = add_template(what, [{}], [{}])
    ids = [add_entries(f"{what} {n}", [use(template_id, "s-250")]) for n in range(USERS)]
    settings = {f"k{n}": {"fixed": "v"} for n in range(48)}
    revise(what, template_id, ids, [{"name": "s", "action": "a", "settings": settings}] * 499)

    steps = call("GET", f"/pipelines/{ids[0]}/steps")["steps"]
    assert len(steps) == MAX_STEPS and steps[-1]["name"] == "s-500"
    assert 0.95 * MAX_BYTES < sum(len(compact(step)) for step in steps)


def fullest_pipelines():
    """The template has the most parameters, and its users' other steps fill them."""
    what = "fullest pipelines"
    template_id = add_template(what, WIDE[:1], WIDE[1:])
    step = {"type": "step", "action": "a", "settings": {f"k{n}": "v" for n in range(48)}}
    entries = [use(template_id, "s0")] + [{**step, "name": f"s{at}"} for at in range(1, MAX_STEPS)]
    revise(what, template_id, [add_entries(f"{what} {n}", entries) for n in range(USERS)])


def seconds_beside(what, *runs):
    """The users also use ten other templates, each with an argument of its own."""
    template_id = add_template(what, [{}], [{}])
    others = [add_template(f"{what} {n}", *runs) for n in range(10)]
    names = list(runs[0][0])

    def entries_of(n):
        return [use(template_id, "s")] + [use(id, f"s{id}", {names[n]: "v"}) for id in others]

    ids = [add_entries(f"{what}, user {n}", entries_of(n)) for n in range(USERS)]
    return revise(what, template_id, ids)


def beside_other_templates():
    """The parameters that the users don't need hardly slow a revision."""
    narrow = seconds_beside("beside narrow", [dict.fromkeys(NAMES[:USERS], "")], [{}])
    wide = seconds_beside("beside wide", WIDE[:1], WIDE[1:])
    assert wide < 3 * narrow + 2, f"it took {wide:.1f} s, and {narrow:.1f} s beside narrow ones"


def beside_full_templates():
    """Each user has another template that nearly fills it, and those are too many to keep."""
    what = "beside full"
    template_id = add_template(what, [{}], [{}])
    others = [add_template(f"{what} {n}", WIDE[:1], WIDE[:1]) for n in range(min(USERS, 200))]
    entries_with = lambda other: [use(template_id, "a"), use(other, "b")]
    ids = [add_entries(f"{what}, user {id}", entries_with(id)) for id in others]
    revise(what, template_id, ids)


with server():
    most_owners()
    most_new_steps()
    fullest_pipelines()
    beside_other_templates()
    beside_full_templates()
