#!/usr/bin/env python3
"""A small pipeline can be read and saved, however large the templates are that it uses."""
import json

from harness import MAX_BYTES, NAMES
from harness import add_pipeline, agree, expansions, propose, send, server, timed

TEMPLATES = 30

# As many settings as one step holds, twice over.
WIDE = [dict.fromkeys(NAMES[4000 + start : 4000 + start + 28000], "") for start in (0, 28000)]


def save_again(what, id):
    shown = json.loads(send("GET", f"/pipelines/{id}"))
    body = {field: shown[field] for field in ("version", "name", "entries")}
    timed(f"{what}, saved", "PUT", f"/pipelines/{id}", body)


def extracted_beside_wide_steps():
    """Each of a small pipeline's steps is merged with two that have thousands of settings."""
    what = "wide counterparts"
    steps = [{"name": f"s{n}", "action": f"a{n}", "settings": {"x": "1"}} for n in range(TEMPLATES)]
    id = add_pipeline(what, steps)
    before = expansions([id])
    for step in steps:
        wide = [{**step, "name": "s0", "settings": settings} for settings in WIDE]
        ids = [add_pipeline(f"{step['action']} {n}", [one]) for n, one in enumerate(wide)]
        agree(what, propose(what, ids[0], "s0", max_differences=MAX_BYTES))

    assert expansions([id]) == before
    save_again(what, id)


with server():
    extracted_beside_wide_steps()
