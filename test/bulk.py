"""Runs the built server for a script that fills its database by SQL."""
import contextlib
import json
import os
import subprocess
import time
import urllib.error
import urllib.request

TOKEN = "the-admin-token-for-this-script"
OPENER = urllib.request.build_opener(urllib.request.ProxyHandler({}))
LONGEST_PURPOSE = "p" * 64


def call(path, body=None):
    request = urllib.request.Request(
        f"http://127.0.0.1:{os.environ['PORT']}{path}",
        data=None if body is None else json.dumps(body).encode(),
        headers={"authorization": f"Bearer {TOKEN}", "content-type": "application/json"},
    )
    try:
        with OPENER.open(request, timeout=60) as reply:
            return json.load(reply)
    except urllib.error.HTTPError as error:
        raise AssertionError(f"{path} gave {error.code}: {error.read().decode()}") from None


def sql(statements):
    command = ["psql", os.environ["DATABASE_URL"], "-XAtq", "-v", "ON_ERROR_STOP=1", "-1", "-f", "-"]
    done = subprocess.run(command, input=statements, check=True, stdout=subprocess.PIPE, text=True)
    return done.stdout


def drop_the_checks_on_each_row():
    """They would take most of a script's time, and no question depends on them."""
    sql("""
        alter table consent_grant disable trigger user,
          drop constraint consent_grant_wording_id_fkey,
          drop constraint consent_grant_recorded_by_fkey;
        alter table withdrawal disable trigger user, drop constraint withdrawal_recorded_by_fkey
        """)


def wait_until_up():
    deadline = time.monotonic() + 60
    while True:
        with contextlib.suppress(OSError):
            return call("/wordings")
        assert time.monotonic() < deadline
        time.sleep(0.05)


def pages(path, question):
    found = [call(path, question)]
    while "next" in found[-1]:
        assert found[-1]["next"].get("after") != question.get("after"), "a page made no progress"
        question = found[-1]["next"]
        found.append(call(path, question))
    return found


@contextlib.contextmanager
def server():
    """Starts with wording 1, which has been in effect since 2020."""
    process = subprocess.Popen([os.environ["PROGRAM"]], env={**os.environ, "ADMIN_TOKEN": TOKEN})
    try:
        wait_until_up()
        call("/wordings", {"text": "News?", "purposes": ["news", LONGEST_PURPOSE],
                           "is_substantial": False, "effective_at": "2020-01-01T00:00:00Z"})
        drop_the_checks_on_each_row()
        yield
    finally:
        process.terminate()
        process.wait(timeout=60)
