"""Starts the built server for a script, and talks to it and to its database."""
import contextlib
import json
import os
import subprocess
import time
import urllib.error
import urllib.request

ADMIN_TOKEN = "the-admin-token-for-this-script"
OPENER = urllib.request.build_opener(urllib.request.ProxyHandler({}))

# The ports of the copies that are running.
ports = []


class Refused(Exception):
    def __init__(self, path, status, body):
        super().__init__(f"{path} gave {status}: {body}")
        self.status = status


def call(path, body=None, server=0, token=ADMIN_TOKEN):
    """Posts the body, or gets the path if there's none. `server` counts around the copies."""
    request = urllib.request.Request(
        f"http://127.0.0.1:{ports[server % len(ports)]}{path}",
        data=None if body is None else json.dumps(body).encode(),
        headers={"authorization": f"Bearer {token}", "content-type": "application/json"},
    )
    try:
        with OPENER.open(request, timeout=60) as reply:
            return json.load(reply)
    except urllib.error.HTTPError as error:
        raise Refused(path, error.code, error.read().decode()) from None


def refusal(path, body=None, server=0, token=ADMIN_TOKEN):
    """Returns the status that the call is refused with, or None if it works."""
    try:
        call(path, body, server, token)
    except Refused as refused:
        return refused.status


def pages(path, question):
    found = [call(path, question)]
    while "next" in found[-1]:
        assert found[-1]["next"].get("after") != question.get("after"), "a page made no progress"
        question = found[-1]["next"]
        found.append(call(path, question))
    return found


def publish_wording(purposes=("news",)):
    """In an empty database it's wording 1. It has been in effect since 2020."""
    return call("/wordings", {"text": "News?", "purposes": purposes, "is_substantial": False,
                              "effective_at": "2020-01-01T00:00:00Z"})


def sql(statements):
    """Runs them as one transaction, and returns what they print."""
    command = ["psql", os.environ["DATABASE_URL"], "-XAtq", "-v", "ON_ERROR_STOP=1", "-1", "-f", "-"]
    done = subprocess.run(command, input=statements, check=True, stdout=subprocess.PIPE, text=True)
    return done.stdout.strip()


def wait_for(condition):
    deadline = time.monotonic() + 60
    while not condition():
        assert time.monotonic() < deadline
        time.sleep(0.05)


def is_up(server):
    with contextlib.suppress(OSError):
        return call("/accounts", server=server)


@contextlib.contextmanager
def running(copies=1):
    """The copies share the database, and listen on PORT and the ports after it."""
    ports[:] = [int(os.environ["PORT"]) + number for number in range(copies)]
    processes = [
        subprocess.Popen([os.environ["PROGRAM"]],
                         env={**os.environ, "PORT": str(port), "ADMIN_TOKEN": ADMIN_TOKEN})
        for port in ports
    ]
    try:
        for server in range(copies):
            wait_for(lambda: is_up(server))
        yield
    finally:
        for process in processes:
            process.terminate()
        for process in processes:
            process.wait(timeout=60)
