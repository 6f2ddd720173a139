"""Starts the built server and sends it requests, for the scripts in this folder."""
import itertools
import json
import os
import secrets
import string
import subprocess
import sys
import time
import urllib.error
import urllib.request
from concurrent.futures import ThreadPoolExecutor
from contextlib import contextmanager

MAX_STEPS, MAX_BYTES, MAX_RUNS, MAX_RUN_BYTES = 500, 256 << 10, 500, 8 << 20
TOKEN = secrets.token_hex(16)

# The shortest come first, since many small settings take the most memory for their JSON.
NAMES = [
    "".join(letters)
    for size in (1, 2, 3)
    for letters in itertools.product(string.ascii_letters + string.digits, repeat=size)
]


def compact(value):
    return json.dumps(value, separators=(",", ":")).encode()


def send(method, path, body=None, status=200, token=TOKEN):
    headers = {"authorization": f"Bearer {token}", "content-type": "application/json"}
    data = None if body is None else compact(body)
    request = urllib.request.Request(os.environ["URL"] + path, data, headers, method=method)
    try:
        reply = urllib.request.urlopen(request, timeout=300)
    except urllib.error.HTTPError as refusal:
        reply = refusal
    text = reply.read()
    assert reply.status == status, f"{method} {path}: {reply.status} {text[:300]}"
    return text


def timed(what, *request, **options):
    start = time.monotonic()
    text = send(*request, **options)
    print(f"{what}: {time.monotonic() - start:.2f} s", flush=True)
    return json.loads(text or "null")


def add_member(name):
    """Returns their token."""
    account = json.loads(send("POST", "/accounts", {"name": name, "role": "member"}, 201))
    return json.loads(send("POST", f"/accounts/{account['id']}/token", status=201))["token"]


def add_pipeline(name, steps, token=TOKEN):
    body = {"name": name, "entries": [{"type": "step", **step} for step in steps]}
    return json.loads(send("POST", "/pipelines", body, 201, token))["id"]


def fill(action, settings):
    """As many steps with these settings as a pipeline holds."""
    steps = [{"name": f"s{at}", "action": action, "settings": settings} for at in range(MAX_STEPS)]
    return steps[: MAX_BYTES // len(compact(steps[-1]))]


def expansions(ids):
    with ThreadPoolExecutor(3) as pool:
        return list(pool.map(lambda id: hash(send("GET", f"/pipelines/{id}/steps")), ids))


def propose(what, pipeline_id, last, status=201, **options):
    selection = {"name": what, "pipeline_id": pipeline_id, "first_step": "s0", "last_step": last}
    return timed(f"{what}, proposed", "POST", "/proposals", {**selection, **options}, status)


def agree(what, proposal):
    return timed(f"{what}, applied", "POST", f"/proposals/{proposal['id']}/agree")["template_id"]


def dissolve(what, template_id, ids, before):
    assert expansions(ids) == before
    timed(f"{what}, dissolved", "DELETE", f"/templates/{template_id}", status=204)
    assert expansions(ids) == before


def wait_until_up():
    for _ in range(600):
        try:
            return send("GET", "/healthz")
        except OSError:
            time.sleep(0.1)
    sys.exit("the server didn't start")


@contextmanager
def server():
    with open("server.log", "w") as log:
        process = subprocess.Popen(
            [os.environ["PROGRAM"]], env={**os.environ, "ADMIN_TOKEN": TOKEN}, stderr=log
        )
    try:
        wait_until_up()
        yield
    except BaseException:
        with open("server.log") as log:
            print(*log.readlines()[-5:], sep="", file=sys.stderr)
        raise
    finally:
        process.terminate()
        process.wait()
