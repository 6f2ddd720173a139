#!/usr/bin/env python3
"""A search takes about as long whether the selected run has a few settings or all that fit."""
import time

from harness import MAX_STEPS, NAMES, add_pipeline, propose, server, steps_with


def seconds_to_search(catalog, length, width):
    what = f"{length} steps of {width} settings"
    id = add_pipeline(what, steps_with("sh", [dict.fromkeys(NAMES[:width], "")] * length))
    start = time.monotonic()
    refusal = propose(what, id, f"s{length - 1}", 409, pipelines=catalog)
    assert refusal["code"] == "no_counterparts"
    return time.monotonic() - start


with server():
    steps = steps_with("sh", [{"run": "make"}] * MAX_STEPS)
    catalog = [add_pipeline(f"p{n}", steps) for n in range(300)]

    # Each wide run nearly fills a pipeline.
    too_slow = []
    for length, most in [(1, 28000), (16, 1900), (250, 120)]:
        narrow, wide = (seconds_to_search(catalog, length, width) for width in (1, most))
        if wide > 3 * narrow + 1:
            too_slow.append(length)
    assert not too_slow, f"runs of these lengths were slowed by their settings: {too_slow}"
