#!/usr/bin/env python3
"""A pipeline is judged by its expanded steps, however large the templates are that it uses.

An argument sets how many templates one pipeline uses, which slow/most-templates.sh raises to the
limit.
"""
import sys

from harness import MAX_BYTES, MAX_STEPS, WIDE
from harness import add_pipeline, add_template, agree, expansions, propose, send, server
from harness import steps_with, timed, unchanged

TEMPLATES = int(sys.argv[1]) if len(sys.argv) > 1 else 30


def save_again(what, id):
    timed(f"{what}, saved", "PUT", f"/pipelines/{id}", unchanged(id))


def extracted_beside_wide_steps():
    """Each of a small pipeline's steps is merged with two that have thousands of settings."""
    what = "wide counterparts"
    steps = [{"name": f"s{n}", "action": f"a{n}", "settings": {"x": "1"}} for n in range(TEMPLATES)]
    id = add_pipeline(what, steps)
    before = expansions([id])
    for step in steps:
        wide = [{**step, "name": "s0", "settings": settings} for settings in WIDE]
        ids = [add_pipeline(f"{step['action']} {n}", [one]) for n, one in enumerate(wide)]
        agree(what, propose(what, ids[0], "s0", max_differences=MAX_BYTES))

    assert expansions([id]) == before
    save_again(what, id)


def write_uses(what, uses, status):
    """Each use is a template's id, and a list of its steps' arguments."""
    names = (f"s{at}" for at in range(sum(len(run) for _, run in uses)))
    bind = lambda run: [{"name": next(names), "arguments": arguments} for arguments in run]
    entries = [{"type": "use", "template_id": id, "steps": bind(run)} for id, run in uses]
    return timed(what, "POST", "/pipelines", {"name": what, "entries": entries}, status)


def unused_parameters(count, length):
    """Each step of each template has thousands of parameters, and is given as many as fit."""
    what = f"{length} wide steps"
    width = len(WIDE[0]) // length
    runs = [[dict.fromkeys(list(settings)[:width], "")] * length for settings in WIDE]
    template_ids = [add_template(what, *runs) for _ in range(count)]

    names = list(runs[0][0])
    given = lambda at: {names[(at * 45 + n) % width]: "v" for n in range(45)}
    for label, ids in [("each", template_ids), ("one", template_ids[:1] * (MAX_STEPS // length))]:
        uses = [(id, [given(n * length + at) for at in range(length)]) for n, id in enumerate(ids)]
        id = write_uses(f"{what}, {label} used", uses, 201)["id"]
        expanded = timed(f"{what}, expanded", "GET", f"/pipelines/{id}/steps")["steps"]
        assert expanded == steps_with(what, [arguments for _, run in uses for arguments in run])
        save_again(what, id)

    uses = [(id, [{}] * length) for id in template_ids]
    missing, misfit = (0, [{}]), (template_ids[0], [{"?": ""}] * length)
    for code, last in [("no_such_template", missing), ("misfit", misfit)]:
        assert write_uses(f"{what}, refused", uses + [last], 400)["code"] == code


def seconds_to_dissolve(what, *runs):
    template_id = add_template(what, *runs)
    for n in range(100):
        write_uses(f"{what}, user {n}", [(template_id, [{}])] * MAX_STEPS, 201)
    return send("DELETE", f"/templates/{template_id}", status=204).seconds


def dissolving():
    """The parameters that a template's users don't need hardly slow its deletion."""
    narrow = seconds_to_dissolve("narrow", [{"x": ""}], [{"y": ""}])
    wide = seconds_to_dissolve("wide", WIDE[:1], WIDE[1:])
    assert wide < 3 * narrow + 1, f"it took {wide:.1f} s, and {narrow:.1f} s for a narrow one"


def fixed_settings():
    """Each template alone nearly fills a pipeline, so they can't all be used in one."""
    what = "full templates"
    uses = [(add_template(what, WIDE[:1], WIDE[:1]), [{}]) for _ in range(60)]
    write_uses(f"{what}, one used", uses[:1], 201)
    assert write_uses(f"{what}, all used", uses, 400)["code"] == "too_large"


with server():
    extracted_beside_wide_steps()
    unused_parameters(count=1, length=1)
    unused_parameters(count=30, length=16)
    dissolving()
    fixed_settings()
