#!/usr/bin/env python3
"""Has the last release that forgot returns save two, and sends their days again in this one."""
import os
import pathlib
import socket
import subprocess
import sys
import tempfile

OLD_COMMIT = "79c2bac"
PROJECT = pathlib.Path(__file__).resolve().parent.parent

sys.dont_write_bytecode = True
sys.path.insert(0, str(PROJECT / "test"))
from client import ADMIN_EMAIL, Site


def free_port():
    with socket.create_server(("127.0.0.1", 0)) as free:
        return free.getsockname()[1]


def built(folder):
    subprocess.run(["stet", "build"], cwd=folder, check=True)
    return f"{folder}/tmp/main"


def own_report(employee):
    return employee.call("sheets/mine")["reports"][0]


with tempfile.TemporaryDirectory() as scratch:
    os.chdir(scratch)
    subprocess.run(["git", "clone", "--quiet", PROJECT, "old"], check=True)
    subprocess.run(["git", "-C", "old", "checkout", "--quiet", OLD_COMMIT], check=True)

    site = Site(free_port())
    with site.served_by(built(f"{scratch}/old")):
        admin = site.signed_in(ADMIN_EMAIL)
        admin.call("allowance/set_first", allowance={"full": 2, "half": 2})
        today = admin.call("allowance/terms")["today"]
        pat, ann, bo = site.hire(admin, ["clerk", "employee", "employee"])
        for employee in [ann, bo]:
            employee.call("reports/send", dates=[today])
        for review in pat.call("review/queue"):
            pat.call("review/send_back", seen=review, reason="at_work")

    with site.served_by(built(PROJECT)):
        ann.call("reports/correct", seen=own_report(ann), dates=[today])
        bo.call("reports/withdraw", seen=own_report(bo))
        bo.call("reports/send", dates=[today])
        marks = [review["report"]["returned_before"] for review in pat.call("review/queue")]
        assert marks == [{today: "at_work"}] * 2
        assert pat.call("routine_reports/count") == 0
