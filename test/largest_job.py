#!/usr/bin/env python3
"""Quotes the largest jobs that are allowed, on the built server, and prices them again after a restart.
Then it starts a job from each quote.

The build that a test is given may not be optimized, so slow/pricing_time.sh checks the times.
"""
import contextlib
import json
import os
import socket
import subprocess
import sys
import tempfile
import time
import timeit
import urllib.request
import uuid

OWNER = {"email": "owner@example.com", "password": "a-long-password"}


@contextlib.contextmanager
def signed_in(data_folder, program=None):
    """Starts the server, and gives a function that calls it as the owner."""
    settings = {"DATA": data_folder, "ADMIN_EMAIL": OWNER["email"], "ADMIN_PASSWORD": OWNER["password"]}
    server = subprocess.Popen([program or os.environ["PROGRAM"]], env=os.environ | settings)
    browser = urllib.request.build_opener(urllib.request.ProxyHandler({}))
    origin = os.environ["URL"].rstrip("/")
    headers = {"content-type": "application/json", "origin": origin}

    def call(name, **arguments):
        request = urllib.request.Request(f"{origin}/_calls/{name}", json.dumps(arguments).encode(),
                                         headers | {"idempotency-key": str(uuid.uuid4())})
        with browser.open(request, timeout=30) as reply:
            if cookie := reply.headers["set-cookie"]:
                headers["cookie"] = cookie.split(";")[0]
            return json.load(reply)

    try:
        wait_until_listening(int(os.environ["PORT"]))
        call("account/sign_in", **OWNER)
        yield call
    finally:
        server.kill()
        server.wait()


def wait_until_listening(port):
    for _ in range(300):
        with contextlib.suppress(ConnectionRefusedError), socket.create_connection(("127.0.0.1", port)):
            return
        time.sleep(0.1)
    raise TimeoutError("the server didn't start")


def add_stacks(call):
    """Gives three ways to add a line of ten panels that may be turned, of a length and a width."""
    plywood = call("plywood/add", plywood={"name": "Birch", "length": "96", "width": "48", "price": 80})
    panel = {"name": "Panel", "plywood_id": plywood, "grain_matters": False}
    plain = panel | {"id": 1, "count": 10, "length": {"measured": {"dimension": "height"}},
                     "width": {"measured": {"dimension": "width"}}}
    slats = plain | {"width": {"measured": {"dimension": "width", "shares": {"count": 20}}}}
    left_out = [slats | {"id": row, "only_for": {"dimension": "depth", "over": "10"}} for row in range(2, 27)]

    def cabinets_of(name, rows):
        usual_size = {"width": "10", "height": "10", "depth": "10"}
        template = call("templates/add", template={"name": name, "usual_size": usual_size, "panels": rows})
        return lambda job, length, width: call("cabinets/add", job_id=job, cabinet={
            "template_id": template, "size": {"width": width, "height": length, "depth": "10"}})

    def add_loose(job, length, width):
        call("cabinets/add_loose", job_id=job, panel=panel | {"length": length, "width": width, "quantity": 10})

    return cabinets_of("Stack", [plain]), cabinets_of("Slats", left_out + [slats]), add_loose


def quote(call, add_line, size_of, lines=200, seconds=2):
    """Issues a job with ten panels to a line, and returns its id and its quote."""
    job = call("jobs/add", details={"customer": "Hotel", "title": "Every room"})
    for line in range(lines):
        add_line(job, *map(str, size_of(line)))

    # The quickest of three leaves out whatever else the machine was doing.
    taken = min(timeit.repeat(lambda: call("estimates/of_job", id=job), number=1, repeat=3))
    offer = call("estimates/of_job", id=job)["offer"]
    issued = call("quotes/one", number=call("quoting/issue", seen=offer))
    sheets = issued["plan"]["sheets"]
    print(f"{lines * 10} panels on {len(sheets)} sheets, priced in {taken:.2f} s")
    assert taken < seconds or "--timed" not in sys.argv
    assert sum(len(sheet["placements"]) for sheet in sheets) == lines * 10
    assert issued["summary"]["total"] == 80 * len(sheets)
    return job, issued


def mixed_size(line):
    return 5 + line * 37 % 80, 3 + line * 11 % 30


def main(folder):
    with signed_in(f"{folder}/data") as call:
        add_stack, add_slats, add_loose = add_stacks(call)
        one_sheet = quote(call, add_stack, lambda line: (1, 1))
        a_sheet_each = quote(call, add_stack, lambda line: (60 + line % 30, 30 + line % 11))
        mixed = quote(call, add_stack, mixed_size)
        kitchen = quote(call, add_stack, mixed_size, lines=20, seconds=0.5)
        slats = quote(call, add_slats, mixed_size)
        loose = quote(call, add_loose, mixed_size)
        assert len(one_sheet[1]["plan"]["sheets"]) == 1
        assert len(a_sheet_each[1]["plan"]["sheets"]) == 2000
        assert loose[1]["summary"]["total"] == mixed[1]["summary"]["total"]

    with signed_in(f"{folder}/data") as call:
        for job, issued in (one_sheet, a_sheet_each, mixed, kitchen, slats, loose):
            assert call("quotes/one", number=issued["summary"]["number"]) == issued
            today = call("estimates/of_job", id=job)
            assert today["is_as_quoted"]
            assert today["summary"]["quoted_cabinets"] == today["summary"]["cabinet_count"]
            assert call("estimates/since_quote", number=issued["summary"]["number"]) is None
            started = call("from_quote/start_job", number=issued["summary"]["number"])
            assert call("estimates/of_job", id=started)["estimate"] == {"priced": issued["plan"]}


if __name__ == "__main__":
    with tempfile.TemporaryDirectory() as scratch:
        main(scratch)
