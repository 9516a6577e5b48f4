#!/usr/bin/env python3
"""Runs the built server with a large workforce, many of whom send the largest possible report."""
import datetime
import os
import time
import timeit

from client import ADMIN_EMAIL, Site

EMPLOYEES = 200
LONG_ABSENT = 60

# A clerk's page asks for the queue every two seconds. A flooded queue took 1.1 s when the work grew
# with the square of a history, and now takes 0.3 s at most. This is between them, with room for a
# busy machine.
MAX_QUEUE_SECONDS = 0.75


def timed(browser, route, **arguments):
    start = time.monotonic()
    result = browser.call(route, **arguments)
    print(f"{route}: {(time.monotonic() - start) * 1000:.0f} ms")
    return result


def past_days(today, count):
    return [str(today - datetime.timedelta(back)) for back in reversed(range(count))]


def flood_queue(clerk, employee, dates):
    """Each waiting report is graded along with all of its employee's accepted days."""
    employee.call("reports/send", dates=dates[365:])
    clerk.call("review/accept", seen=clerk.call("review/queue")[0])
    for date in dates[:365]:
        employee.call("reports/send", dates=[date])
    check_flooded_queue(clerk)


def check_flooded_queue(clerk):
    assert len(timed(clerk, "review/queue")) == 365
    timed(clerk, "routine_reports/count")
    for route in ["review/queue", "routine_reports/count"]:
        fastest = min(timeit.repeat(lambda: clerk.call(route), number=1, repeat=5))
        assert fastest < MAX_QUEUE_SECONDS, f"{route} took {fastest:.2f} s"


def accept_routine(clerk, count):
    batch = timed(clerk, "routine_reports/list")
    assert len(batch["reports"]) == timed(clerk, "routine_reports/count") == count
    assert timed(clerk, "routine_reports/accept", seen=batch["digest"]) == count


def undo_a_return(clerk, employee_id):
    report = {"employee_id": employee_id, "number": 1}
    timed(clerk, "review/send_back", seen=clerk.call("review/one", **report), reason="at_work")
    timed(clerk, "review/accept", seen=clerk.call("review/one", **report))
    assert clerk.call("pay_runs/next")["lines"] == []


def report_again(clerk, employee):
    """Their three years are returned, corrected, returned, withdrawn, and reported afresh."""
    sheet = employee.call("sheets/mine")
    report, dates = {"employee_id": sheet["employee_id"], "number": 1}, sheet["reports"][0]["dates"]

    def returned():
        timed(clerk, "review/send_back", seen=clerk.call("review/one", **report), reason="not_working_day")
        return timed(employee, "sheets/mine")["reports"][0]

    timed(employee, "reports/correct", seen=returned(), dates=dates)
    timed(employee, "reports/withdraw", seen=returned())
    employee.call("reports/send", dates=dates)
    assert timed(clerk, "routine_reports/count") == 0
    [review] = timed(clerk, "review/queue")
    assert len(review["report"]["returned_before"]) == len(dates) == 3 * 365
    timed(clerk, "review/accept", seen=review)


def longest_contract(today, week):
    """Its later weeks are spread over the last three years."""
    later = [{"starts": date, "week": week} for date in past_days(today, 50 * 21)[::21]]
    return {"starts": "1950-01-01", "week": week, "later": later}


def regrade_everyone(clerk, today):
    """Seven days a week at the last step gives 366 full-pay days, so every day is at full pay."""
    others = [person for person in clerk.call("people/list") if person["role"] != "clerk"]
    for week in [{"shifts": 1}, {"weekdays": [1, 2, 3, 4, 5, 6, 7]}]:
        contract = longest_contract(today, week)
        previews = [clerk.call("contracts/preview", employee_id=it["id"], contract=contract) for it in others]
        largest, *rest = sorted(previews, key=lambda preview: -len(preview["with_payroll"]))
        timed(clerk, "contracts/preview", employee_id=largest["employee_id"], contract=contract)
        timed(clerk, "contracts/save", seen=largest)
        for preview in rest:
            clerk.call("contracts/save", seen=preview)
    assert len(largest["changes"]) == len(largest["with_payroll"]) > 800

    assert sum("starts" not in row for row in timed(clerk, "team/summaries")) == 1
    run = timed(clerk, "pay_runs/next")
    assert {change["to"] for line in run["lines"] for change in line["changes"]} == {"full"}
    timed(clerk, "pay_runs/record", seen=run["stamp"])
    check_flooded_queue(clerk)


def play(site):
    admin = site.signed_in(ADMIN_EMAIL)
    steps = [{"months": 60 * n, "full": 20 if n < 10 else 366, "half": 20} for n in range(1, 11)]
    admin.call("allowance/set_first", allowance={"full": 20, "half": 20, "steps": steps})
    today = datetime.date.fromisoformat(admin.call("allowance/terms")["today"])
    clerk, flooder, *employees = site.hire(admin, ["clerk", "employee"] + ["employee"] * EMPLOYEES)

    for employee in employees:
        length = 3 * 365 if employee in employees[:LONG_ABSENT] else 50
        employee.call("reports/send", dates=past_days(today, length))

    # Every other report is accepted by itself, and the rest in one go.
    for review in timed(clerk, "review/queue")[::2]:
        clerk.call("review/accept", seen=review)
    accept_routine(clerk, EMPLOYEES // 2)
    assert len(timed(clerk, "team/summaries")) == EMPLOYEES + 3

    run = timed(clerk, "pay_runs/next")
    pays = [change["to"] for line in run["lines"] for change in line["changes"]]
    allowances_used = EMPLOYEES - LONG_ABSENT + 3 * LONG_ABSENT
    assert pays.count("full") == pays.count("half") == 20 * allowances_used
    timed(clerk, "pay_runs/record", seen=run["stamp"])
    assert timed(clerk, "pay_runs/next")["lines"] == []

    longest = max(run["lines"], key=lambda line: len(line["changes"]))
    undo_a_return(clerk, longest["employee_id"])
    report_again(clerk, employees[0])
    timed(clerk, "people/rename", id=longest["employee_id"], change={"was": longest["name"], "now": "Bo"})
    assert timed(clerk, "pay_runs/one", number=1)["lines"] == run["lines"]
    assert len(timed(flooder, "clerks/mine")["present"]) == 1

    flood_queue(clerk, flooder, past_days(today, 3 * 365))
    regrade_everyone(clerk, today)
    accept_routine(clerk, 365)  # At that allowance, the flood regrades nothing.


if __name__ == "__main__":
    site = Site(os.environ["PORT"])
    with site.served_by(os.environ["PROGRAM"]):
        play(site)
