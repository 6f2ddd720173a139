"""Starts the built server and sends it requests, for the scripts in this folder."""
import itertools
import json
import os
import secrets
import string
import subprocess
import sys
import threading
import time
import urllib.error
import urllib.request
from collections import Counter, namedtuple
from concurrent.futures import ThreadPoolExecutor
from contextlib import contextmanager

MAX_STEPS, MAX_BYTES, MAX_RUNS, MAX_RUN_BYTES = 500, 256 << 10, 500, 8 << 20
TOKEN = secrets.token_hex(16)

# The shortest come first, since many small settings take the most memory for their JSON.
NAMES = [
    "".join(letters)
    for size in (1, 2, 3)
    for letters in itertools.product(string.ascii_letters + string.digits, repeat=size)
]


def compact(value):
    return json.dumps(value, separators=(",", ":")).encode()


Reply = namedtuple("Reply", "status text seconds")


def attempt(method, path, body=None, token=TOKEN):
    headers = {"authorization": f"Bearer {token}", "content-type": "application/json"}
    data = None if body is None else compact(body)
    request = urllib.request.Request(os.environ["URL"] + path, data, headers, method=method)
    start = time.monotonic()
    try:
        reply = urllib.request.urlopen(request, timeout=300)
    except urllib.error.HTTPError as refusal:
        reply = refusal
    return Reply(reply.status, reply.read(), time.monotonic() - start)


def send(method, path, body=None, status=200, token=TOKEN):
    reply = attempt(method, path, body, token)
    assert reply.status == status, f"{method} {path}: {reply.status} {reply.text[:300]}"
    return reply.text


def all_at_once(work, items):
    with ThreadPoolExecutor(len(items)) as pool:
        return list(pool.map(work, items))


def expect_replies(what, replies, statuses, seconds):
    """Each has one of these statuses, and came within that many seconds."""
    seen, slowest = Counter(one.status for one in replies), max(one.seconds for one in replies)
    print(f"{what}: {dict(seen)}, the slowest in {slowest:.2f} s", flush=True)
    assert set(seen) <= set(statuses) and slowest <= seconds, what


def timed(what, *request, **options):
    start = time.monotonic()
    text = send(*request, **options)
    print(f"{what}: {time.monotonic() - start:.2f} s", flush=True)
    return json.loads(text or "null")


def add_member(name):
    """Returns their token."""
    account = json.loads(send("POST", "/accounts", {"name": name, "role": "member"}, 201))
    return json.loads(send("POST", f"/accounts/{account['id']}/token", status=201))["token"]


def add_pipeline(name, steps, token=TOKEN):
    body = {"name": name, "entries": [{"type": "step", **step} for step in steps]}
    return json.loads(send("POST", "/pipelines", body, 201, token))["id"]


def fetch_and_build(target):
    settings = {"in": {"step": "fetch", "output": "tree"}, "target": target}
    return [
        {"name": "fetch", "action": "git", "settings": {"depth": "1"}},
        {"name": "build", "action": "make", "settings": settings},
    ]


@contextmanager
def steady_edits(id, token, per_second):
    """Keeps saving the pipeline as it stands, and gives a list that collects the replies."""
    shown = json.loads(send("GET", f"/pipelines/{id}"))
    body = {field: shown[field] for field in ("version", "name", "entries")}
    replies, ended = [], threading.Event()

    def keep_saving():
        while not replies or not ended.wait(1 / per_second):
            replies.append(attempt("PUT", f"/pipelines/{id}", body, token))
            body["version"] += replies[-1].status == 200

    editor = threading.Thread(target=keep_saving)
    editor.start()
    try:
        yield replies
    finally:
        ended.set()
        editor.join()


def fill(action, settings):
    """As many steps with these settings as a pipeline holds."""
    steps = [{"name": f"s{at}", "action": action, "settings": settings} for at in range(MAX_STEPS)]
    return steps[: MAX_BYTES // len(compact(steps[-1]))]


def expansions(ids):
    with ThreadPoolExecutor(3) as pool:
        return list(pool.map(lambda id: hash(send("GET", f"/pipelines/{id}/steps")), ids))


def propose(what, pipeline_id, last, status=201, **options):
    selection = {"name": what, "pipeline_id": pipeline_id, "first_step": "s0", "last_step": last}
    return timed(f"{what}, proposed", "POST", "/proposals", {**selection, **options}, status)


def agree(what, proposal):
    return timed(f"{what}, applied", "POST", f"/proposals/{proposal['id']}/agree")["template_id"]


def add_unused_template(name):
    """It has one step, and the admin owns it. Returns a use of it."""
    id = add_pipeline(name, [{"name": step, "action": name} for step in ("s0", "s1")])
    template_id = agree(name, propose(name, id, "s0"))
    send("DELETE", f"/pipelines/{id}", status=204)
    return {"type": "use", "template_id": template_id, "steps": [{"name": name}]}


def dissolve(what, template_id, ids, before):
    assert expansions(ids) == before
    timed(f"{what}, dissolved", "DELETE", f"/templates/{template_id}", status=204)
    assert expansions(ids) == before


def wait_until_up():
    for _ in range(600):
        try:
            return send("GET", "/healthz")
        except OSError:
            time.sleep(0.1)
    sys.exit("the server didn't start")


@contextmanager
def server():
    with open("server.log", "w") as log:
        process = subprocess.Popen(
            [os.environ["PROGRAM"]], env={**os.environ, "ADMIN_TOKEN": TOKEN}, stderr=log
        )
    try:
        wait_until_up()
        yield
    except BaseException:
        with open("server.log") as log:
            print(*log.readlines()[-5:], sep="", file=sys.stderr)
        raise
    finally:
        process.terminate()
        process.wait()
