#!/usr/bin/env python3
"""Quotes a job on the last release that had no loose panels, and then opens that shop with this one.

It builds both, the older one from the project's history.
"""
import json
import os
import subprocess
import sys
import tempfile
import urllib.error

OLDER_RELEASE = "06571c9"

os.chdir(os.path.join(os.path.dirname(os.path.abspath(__file__)), ".."))
os.environ["URL"] = f"http://127.0.0.1:{os.environ.setdefault('PORT', '8099')}"
sys.path.insert(0, "test")
from largest_job import signed_in


def as_upgraded(listed):
    """A template of the older release's, as this one should send it."""
    for row in listed["template"]["panels"]:
        row["length"], row["width"] = {"measured": row["length"]}, {"measured": row["width"]}
    return listed


def refusal(call, name, **arguments):
    try:
        call(name, **arguments)
    except urllib.error.HTTPError as error:
        return json.load(error)["message"]


with tempfile.TemporaryDirectory() as folder:
    archive = subprocess.run(["git", "archive", OLDER_RELEASE], capture_output=True, check=True).stdout
    subprocess.run(["tar", "x", "-C", folder], input=archive, check=True)
    for project in (folder, "."):
        subprocess.run(["stet", "build"], cwd=project, check=True)

    with signed_in(f"{folder}/data", f"{folder}/tmp/main") as call:
        call("starter_catalog/load")
        templates = [as_upgraded(listed) for listed in call("templates/list")]
        job = call("jobs/add", details={"customer": "Ruiz", "title": "Laundry"})
        one = {"template_id": templates[2]["id"], "size": {"width": "15", "height": "36", "depth": "12"},
               "quantity": 1, "label": "Over the washer"}
        call("cabinets/add", job_id=job, cabinet=one)
        line_id = call("estimates/of_job", id=job)["lines"][0]["line"]["id"]
        three = call("cabinets/update", job_id=job, line_id=line_id, change={"was": one, "now": one | {"quantity": 3}})
        before = call("estimates/of_job", id=job)
        issued = call("quotes/one", number=call("quoting/issue", seen=before["offer"]))
        assert issued["summary"]["total"] == 298

    # The second time, the job has been saved again in its new form.
    for revision in (1, 3):
        with signed_in(f"{folder}/data", "tmp/main") as call:
            after = call("estimates/of_job", id=job)
            assert call("templates/list") == templates
            assert call("quotes/one", number=1001) == issued
            assert [it["line"] for it in after["lines"]] == [{"id": line_id, "entry": {"cabinet": three}, "revision": revision}]
            assert (after["estimate"], after["offer"]) == (before["estimate"], before["offer"])
            assert after["is_as_quoted"]
            assert refusal(call, "quoting/issue", seen=after["offer"]) == "Quote 1001 already has this layout and price."

            two = call("cabinets/update", job_id=job, line_id=line_id, change={"was": three, "now": three | {"quantity": 2}})
            listed = next(it for it in call("jobs/list") if it["id"] == job)
            assert (listed["cabinet_count"], listed["quoted_cabinets"]) == (2, 3)
            assert call("estimates/since_quote", number=1001) == {"priced": 298}
            call("cabinets/update", job_id=job, line_id=line_id, change={"was": two, "now": three})
            assert call("estimates/since_quote", number=1001) is None

            started = call("estimates/of_job", id=call("from_quote/start_job", number=1001))
            assert [it["line"]["entry"] for it in started["lines"]] == [{"cabinet": three}]
            assert started["offer"]["total"] == 298

print("The older shop's templates, job and quote are as they were, and a job starts from the quote.")
