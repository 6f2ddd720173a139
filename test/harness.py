"""Starts the built server and sends it requests, for the scripts in test/ and slow/."""
import itertools
import json
import os
import secrets
import string
import subprocess
import sys
import threading
import time
import urllib.error
import urllib.request
from collections import Counter, namedtuple
from concurrent.futures import ThreadPoolExecutor
from contextlib import contextmanager

MAX_STEPS, MAX_BYTES, MAX_RUNS, MAX_RUN_BYTES, MAX_USERS = 500, 256 << 10, 500, 8 << 20, 1000
TOKEN = secrets.token_hex(16)

# ## Requests

Reply = namedtuple("Reply", "status text seconds")


def compact(value):
    return json.dumps(value, separators=(",", ":")).encode()


def attempt(method, path, body=None, token=TOKEN):
    """Returns the Reply, whatever its status."""
    headers = {"authorization": f"Bearer {token}", "content-type": "application/json"}
    data = None if body is None else compact(body)
    request = urllib.request.Request(os.environ["URL"] + path, data, headers, method=method)
    start = time.monotonic()
    try:
        reply = urllib.request.urlopen(request, timeout=300)
    except urllib.error.HTTPError as refusal:
        reply = refusal
    return Reply(reply.status, reply.read(), time.monotonic() - start)


def send(method, path, body=None, status=200, token=TOKEN):
    """Returns the Reply, which has to have this status."""
    reply = attempt(method, path, body, token)
    assert reply.status == status, f"{method} {path}: {reply.status} {reply.text[:300]}"
    return reply


def parsed(reply):
    return json.loads(reply.text or "null")


def call(*request, **options):
    """Like `send`, but returns the reply's JSON."""
    return parsed(send(*request, **options))


def timed(what, *request, **options):
    """Like `call`, and prints how long it took."""
    reply = send(*request, **options)
    print(f"{what}: {reply.seconds:.2f} s", flush=True)
    return parsed(reply)


def at_once(work, items, at_most=None):
    with ThreadPoolExecutor(at_most or len(items)) as pool:
        return list(pool.map(work, items))


def expect_replies(what, replies, statuses, seconds):
    """Each has one of these statuses, and came within that many seconds."""
    seen, slowest = Counter(one.status for one in replies), max(one.seconds for one in replies)
    print(f"{what}: {dict(seen)}, the slowest in {slowest:.2f} s", flush=True)
    assert set(seen) <= set(statuses) and slowest <= seconds, what


# ## Steps and entries

# The shortest come first, since many small settings take the most memory for their JSON.
NAMES = [
    "".join(letters)
    for size in (1, 2, 3)
    for letters in itertools.product(string.ascii_letters + string.digits, repeat=size)
]

# As many settings as one step holds, twice over.
WIDE = [dict.fromkeys(NAMES[4000 + start : 4000 + start + 28000], "") for start in (0, 28000)]


def steps_with(action, run):
    """The steps s0, s1 and so on, given each one's settings."""
    return [{"name": f"s{at}", "action": action, "settings": one} for at, one in enumerate(run)]


def fill(action, settings):
    """As many steps with these settings as a pipeline holds."""
    steps = steps_with(action, [settings] * MAX_STEPS)
    return steps[: MAX_BYTES // len(compact(steps[-1]))]


def fetch_and_build(target):
    settings = {"in": {"step": "fetch", "output": "tree"}, "target": target}
    return [
        {"name": "fetch", "action": "git", "settings": {"depth": "1"}},
        {"name": "build", "action": "make", "settings": settings},
    ]


def plain(steps):
    return [{"type": "step", **step} for step in steps]


def use(template_id, name, arguments={}):
    """A use of a template that has one step."""
    binding = {"name": name, "arguments": arguments}
    return {"type": "use", "template_id": template_id, "steps": [binding]}


# ## Members and pipelines


def add_member(name):
    """Returns their token."""
    account = call("POST", "/accounts", {"name": name, "role": "member"}, 201)
    return call("POST", f"/accounts/{account['id']}/token", status=201)["token"]


def add_entries(name, entries, token=TOKEN):
    """Adds a pipeline, and returns its id."""
    return call("POST", "/pipelines", {"name": name, "entries": entries}, 201, token)["id"]


def add_pipeline(name, steps, token=TOKEN):
    return add_entries(name, plain(steps), token)


def unchanged(id):
    """The body of an edit that saves the pipeline as it stands."""
    shown = call("GET", f"/pipelines/{id}")
    return {field: shown[field] for field in ("version", "name", "entries")}


@contextmanager
def steady_edits(id, token, per_second):
    """Keeps saving the pipeline as it stands, and gives a list that collects the replies."""
    body, replies, ended = unchanged(id), [], threading.Event()

    def keep_saving():
        while not replies or not ended.wait(1 / per_second):
            replies.append(attempt("PUT", f"/pipelines/{id}", body, token))
            body["version"] += replies[-1].status == 200

    editor = threading.Thread(target=keep_saving)
    editor.start()
    try:
        yield replies
    finally:
        ended.set()
        editor.join()


def expansions(ids, query="", at_most=3):
    """A hash of each pipeline's expanded steps."""
    return at_once(lambda id: hash(send("GET", f"/pipelines/{id}/steps{query}").text), ids, at_most)


# ## Proposals and templates


def propose(what, pipeline_id, last, status=201, **options):
    selection = {"name": what, "pipeline_id": pipeline_id, "first_step": "s0", "last_step": last}
    return timed(f"{what}, proposed", "POST", "/proposals", {**selection, **options}, status)


def agree(what, proposal):
    return timed(f"{what}, applied", "POST", f"/proposals/{proposal['id']}/agree")["template_id"]


def add_template(what, *runs):
    """Merges the runs, each a list of its steps' settings, into a template that has no users."""
    ids = [add_pipeline(f"{what} {n}", steps_with(what, run)) for n, run in enumerate(runs)]
    last = f"s{len(runs[0]) - 1}"
    template_id = agree(what, propose(what, ids[0], last, max_differences=MAX_BYTES))
    for id in ids:
        send("DELETE", f"/pipelines/{id}", status=204)
    return template_id


def dissolve(what, template_id, ids, before):
    assert expansions(ids) == before
    timed(f"{what}, dissolved", "DELETE", f"/templates/{template_id}", status=204)
    assert expansions(ids) == before


# How many settings each step of a full proposal is tried with. A map grows by doubling, so it
# wastes the most just past a power of two.
WIDTHS = (2, 9, 65, 16385)


class FullProposal:
    """Adds as many full pipelines as one proposal holds, and `extra` more.

    The nth has the steps `steps_of(n)`. `tokens` own the first few, and the admin the rest.
    """

    def __init__(self, what, steps_of, extra=0, tokens=()):
        count = MAX_RUN_BYTES // len(compact(steps_of(0))) + extra
        owners = [*tokens] + [TOKEN] * (count - len(tokens))
        self.what, self.last_step = what, steps_of(0)[-1]["name"]
        self.ids = [add_pipeline(f"{what} {n}", steps_of(n), one) for n, one in enumerate(owners)]

    @classmethod
    def of_arguments(cls, width, **options):
        """Each step has that many settings. The first run differs in all, so all are parameters."""
        steps_of = lambda n: fill(NAMES[width], dict.fromkeys(NAMES[:width], "w" if n else "v"))
        return cls(f"{width} arguments a step", steps_of, **options)

    def propose(self, status=201):
        return propose(self.what, self.ids[0], self.last_step, status, max_differences=MAX_BYTES)


# ## The server


def wait_until_up():
    for _ in range(600):
        try:
            return send("GET", "/healthz")
        except OSError:
            time.sleep(0.1)
    sys.exit("the server didn't start")


@contextmanager
def server():
    with open("server.log", "w") as log:
        process = subprocess.Popen(
            [os.environ["PROGRAM"]], env={**os.environ, "ADMIN_TOKEN": TOKEN}, stderr=log
        )
    try:
        wait_until_up()
        yield
    except BaseException:
        with open("server.log") as log:
            print(*log.readlines()[-5:], sep="", file=sys.stderr)
        raise
    finally:
        process.terminate()
        process.wait()
