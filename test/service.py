# Runs two copies of the built server on one database, for the scripts, and reaches all three.
import json
import os
import subprocess
import time
import urllib.error
import urllib.request
from contextlib import contextmanager

DATABASE_URL = os.environ["DATABASE_URL"]
TOKEN = "the-admin-token-for-this-script"
TIMEOUT = 60  # seconds
PORTS = [int(os.environ["PORT"]) + copy for copy in range(2)]
PSQL = ["psql", "--quiet", "--no-align", "--tuples-only", f"--dbname={DATABASE_URL}"]
OPENER = urllib.request.build_opener(urllib.request.ProxyHandler({}))


def send(path, body=None, copy=0):
    request = urllib.request.Request(
        f"http://127.0.0.1:{PORTS[copy % 2]}{path}",
        data=None if body is None else json.dumps(body).encode(),
        headers={"authorization": f"Bearer {TOKEN}", "content-type": "application/json"},
    )
    try:
        with OPENER.open(request, timeout=TIMEOUT) as reply:
            return reply.status, json.load(reply)
    except urllib.error.HTTPError as refusal:
        return refusal.code, json.load(refusal)


def call(path, body=None, copy=0):
    status, reply = send(path, body, copy)
    assert status == (200 if body is None else 201), (path, status, reply)
    return reply


def run_sql(statement):
    return subprocess.run([*PSQL, f"--command={statement}"], check=True, capture_output=True, text=True).stdout


# Others can read the table meanwhile, but wait to write it.
@contextmanager
def table_locked(table):
    with subprocess.Popen(PSQL, stdin=subprocess.PIPE, stdout=subprocess.PIPE, text=True) as psql:
        print(f"begin; lock table {table} in share mode; select 'locked';", file=psql.stdin, flush=True)
        assert psql.stdout.readline() == "locked\n"
        yield


def wait_until_up(copy):
    for _ in range(600):
        try:
            return call("/districts", copy=copy)
        except OSError:
            time.sleep(0.1)
    raise AssertionError("the server didn't start")


@contextmanager
def two_copies(second_url=DATABASE_URL):
    servers = [
        subprocess.Popen(
            [os.environ["PROGRAM"]],
            env={**os.environ, "PORT": str(port), "ADMIN_TOKEN": TOKEN, "DATABASE_URL": url},
        )
        for port, url in zip(PORTS, (DATABASE_URL, second_url))
    ]
    try:
        for copy in range(2):
            wait_until_up(copy)
        yield
    finally:
        for server in servers:
            server.terminate()
        for server in servers:
            server.wait()
