#!/usr/bin/env python3
"""Quotes the largest jobs that are allowed, on the built server, and prices them again after a restart.

The build that a test is given may not be optimized, so slow/pricing_time.sh checks the times.
"""
import contextlib
import json
import os
import socket
import subprocess
import sys
import tempfile
import time
import timeit
import urllib.request
import uuid

OWNER = {"email": "owner@example.com", "password": "a-long-password"}


@contextlib.contextmanager
def signed_in(data_folder):
    """Starts the server, and gives a function that calls it as the owner."""
    settings = {"DATA": data_folder, "ADMIN_EMAIL": OWNER["email"], "ADMIN_PASSWORD": OWNER["password"]}
    server = subprocess.Popen([os.environ["PROGRAM"]], env=os.environ | settings)
    browser = urllib.request.build_opener(urllib.request.ProxyHandler({}))
    origin = os.environ["URL"].rstrip("/")
    headers = {"content-type": "application/json", "origin": origin}

    def call(name, **arguments):
        request = urllib.request.Request(f"{origin}/_calls/{name}", json.dumps(arguments).encode(),
                                         headers | {"idempotency-key": str(uuid.uuid4())})
        with browser.open(request, timeout=30) as reply:
            if cookie := reply.headers["set-cookie"]:
                headers["cookie"] = cookie.split(";")[0]
            return json.load(reply)

    try:
        wait_until_listening(int(os.environ["PORT"]))
        call("account/sign_in", **OWNER)
        yield call
    finally:
        server.kill()
        server.wait()


def wait_until_listening(port):
    for _ in range(300):
        with contextlib.suppress(ConnectionRefusedError), socket.create_connection(("127.0.0.1", port)):
            return
        time.sleep(0.1)
    raise TimeoutError("the server didn't start")


def add_template(call):
    """Ten panels of the cabinet's height by its width, which may be turned."""
    plywood = call("plywood/add", plywood={"name": "Birch", "length": "96", "width": "48", "price": 80})
    panel = {"id": 1, "name": "Panel", "count": 10, "plywood_id": plywood, "grain_matters": False,
             "length": {"measured": {"dimension": "height"}}, "width": {"measured": {"dimension": "width"}}}
    size = {"width": "10", "height": "10", "depth": "10"}
    return call("templates/add", template={"name": "Stack", "usual_size": size, "panels": [panel]})


def quote(call, template, size_of, lines=200, seconds=2):
    """Issues a job with ten panels to a line, and returns its id and its quote."""
    job = call("jobs/add", details={"customer": "Hotel", "title": "Every room"})
    for line in range(lines):
        height, width = size_of(line)
        size = {"width": str(width), "height": str(height), "depth": "10"}
        call("cabinets/add", job_id=job, cabinet={"template_id": template, "size": size})

    # The quickest of three leaves out whatever else the machine was doing.
    taken = min(timeit.repeat(lambda: call("estimates/of_job", id=job), number=1, repeat=3))
    offer = call("estimates/of_job", id=job)["offer"]
    issued = call("quotes/one", number=call("quoting/issue", seen=offer))
    sheets = issued["plan"]["sheets"]
    print(f"{lines * 10} panels on {len(sheets)} sheets, priced in {taken:.2f} s")
    assert taken < seconds or "--timed" not in sys.argv
    assert sum(len(sheet["placements"]) for sheet in sheets) == lines * 10
    assert issued["summary"]["total"] == 80 * len(sheets)
    return job, issued


def mixed_size(line):
    return 5 + line * 37 % 80, 3 + line * 11 % 30


with tempfile.TemporaryDirectory() as folder:
    with signed_in(f"{folder}/data") as call:
        template = add_template(call)
        one_sheet = quote(call, template, lambda line: (1, 1))
        a_sheet_each = quote(call, template, lambda line: (60 + line % 30, 30 + line % 11))
        mixed = quote(call, template, mixed_size)
        kitchen = quote(call, template, mixed_size, lines=20, seconds=0.5)
        assert len(one_sheet[1]["plan"]["sheets"]) == 1
        assert len(a_sheet_each[1]["plan"]["sheets"]) == 2000

    with signed_in(f"{folder}/data") as call:
        for job, issued in (one_sheet, a_sheet_each, mixed, kitchen):
            assert call("quotes/one", number=issued["summary"]["number"]) == issued
            assert call("estimates/of_job", id=job)["is_as_quoted"]
