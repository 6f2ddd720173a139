#!/usr/bin/env python3
"""Twenty owners edit their pipelines while a template is dissolved in 500 large ones.

README.md says how to run it.
"""
import os
import sys
import time
from concurrent.futures import ThreadPoolExecutor

sys.path.insert(0, os.path.join(os.path.dirname(os.path.abspath(__file__)), "../test"))
from harness import add_entries, add_member, add_pipeline, add_template, at_once, attempt, call
from harness import expect_replies, parsed, plain, server, steps_with, use

SETTINGS = {f"k{n}": f"{n}" * 44 for n in range(8)}
STEPS = plain(steps_with("a", [SETTINGS] * 450))

with server(), ThreadPoolExecutor(3) as pool:
    owners, other = [add_member(f"member {n}") for n in range(20)], add_member("other")
    template_id = add_template("shared", [{}], [{}])
    unrelated = add_pipeline("unrelated", [], other)
    entries = [use(template_id, "shared")] + STEPS

    def save(n):
        body = {"version": 1, "name": f"edited {n}", "entries": entries}
        return attempt("PUT", f"/pipelines/{ids[n]}", body, owners[n])

    ids = [add_entries(f"user {n}", entries, owners[n % 20]) for n in range(500)]
    dissolving = pool.submit(attempt, "DELETE", f"/templates/{template_id}")
    time.sleep(1.5)
    saving = pool.submit(at_once, save, range(20))
    namesake = pool.submit(attempt, "POST", "/pipelines", {"name": "user 20", "entries": []}, other)
    time.sleep(1)
    path, edit = f"/pipelines/{unrelated}", {"version": 1, "name": "renamed", "entries": []}
    replies = [attempt("GET", path, token=other), attempt("PUT", path, edit, other)]

    expect_replies("the unrelated read and edit", replies, [200], 3)
    expect_replies("the twenty edits", saving.result(), [200, 409, 503], 3)
    expect_replies("a new pipeline with a user's name", [namesake.result()], [409, 503], 3)
    expect_replies("the dissolving", [dissolving.result()], [204], 300)
    for n, reply in enumerate(saving.result()):
        assert reply.status != 409 or parsed(reply)["code"] == "old_version"
        shown = call("GET", f"/pipelines/{ids[n]}")
        stored = (f"edited {n}", 3) if reply.status == 200 else (f"user {n}", 2)
        assert (shown["name"], shown["version"]) == stored
