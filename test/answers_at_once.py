#!/usr/bin/env python3
"""Many owners answer one proposal at once, while another member edits an unrelated pipeline."""
from harness import add_member, add_pipeline, at_once, attempt, call, expect_replies
from harness import fetch_and_build, server, steady_edits


def answer_at_once(what, tokens, verbs):
    """Each member has a run, and `verbs` has the answers of those after the first.

    Returns the pipelines' ids, and the proposal as the answers leave it.
    """
    names = [f"{what} {n}" for n in range(len(tokens))]
    ids = [add_pipeline(name, fetch_and_build(name), token) for name, token in zip(names, tokens)]
    run = {"name": what, "pipeline_id": ids[0], "first_step": "fetch", "last_step": "build"}
    proposal = call("POST", "/proposals", {**run, "pipelines": ids}, 201, tokens[0])
    path = f"/proposals/{proposal['id']}"

    editor = add_member("editor")
    with steady_edits(add_pipeline(f"{what}, unrelated", [], editor), editor, 10) as edits:
        answer = lambda n: attempt("POST", f"{path}/{verbs[n]}", token=tokens[n + 1])
        expect_replies(what, at_once(answer, range(len(verbs))), [200], 2)
    expect_replies(f"{what}, the edits", edits, [200], 2)
    return ids, call("GET", path)


def twenty_leave(tokens, agreeing):
    what = f"twenty leave and {agreeing} agree"
    ids, left = answer_at_once(what, tokens, ["leave"] * 20 + ["agree"] * agreeing)
    assert left["status"] == "open"
    assert [run["pipeline_id"] for run in left["runs"]] == ids[:1] + ids[21:]
    answers = ["waiting"] + ["agreed"] * agreeing + ["waiting"] * (21 - agreeing)
    assert [owner["answer"] for owner in left["owners"]] == answers


with server():
    members = [add_member(f"member {n}") for n in range(42)]
    twenty_leave(members, agreeing=0)
    twenty_leave(members, agreeing=20)
