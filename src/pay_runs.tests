import tasks
import server/scenarios { TestClient }
import ../share/absence { on }
import ../share/changes { summary }
import ./main { play }
import ./office { open_office, own_sheet, send_report }
import ./people { invited }
import ./review

fn due(clerk: TestClient) -> NextRun { clerk.send(Server.pay_runs.next(none)) }

pub fn record_run(clerk: TestClient) { _ = clerk.send(Server.pay_runs.record(Seen.of(due(clerk)))) }

test "a day goes to payroll once, and taking it back goes in a later run" with scenarios {
  play(() => {
    office = open_office()
    office.record(office.ann, "2027-02-01")
    _ = send_report(office.ann, "2027-02-02")
    record_run(office.clerk)
    expect due(office.clerk).lines.is_empty()

    // It's still corrected after she has left.
    accepted = office.review(office.ann, 1)
    office.admin.send(Server.people.set_disabled(own_sheet(office.ann).employee_id, true))
    office.clerk.send(Server.review.send_back(Seen.of(accepted), :at_work))
    record_run(office.clerk)
    for (number, change) in [(1, "2027-02-01 new full"), (2, "2027-02-01 full gone")] {
      expect summary(office.clerk.send(Server.pay_runs.one(number)).lines[0].changes) == [change]
    }
  })
}

test "a run is only recorded by a clerk, and as it now is" with scenarios {
  play(() => {
    office = open_office()
    office.record(office.ann, "2027-02-01")
    recording = Server.pay_runs.record(Seen.of(due(office.clerk)))
    expect office.admin.send(recording) fails e and e.kind is :forbidden
    expect office.ann.send(recording) fails e and e.kind is :forbidden
    office.record(office.ann, "2027-02-02")
    expect office.clerk.send(recording) fails e and e.message.contains("look at it again")
    expect office.clerk.send(Server.pay_runs.next(on("9999-12-31"))).through == on("2027-03-01")
  })
}

test "of two clerks who record the same run at once, only one succeeds" with scenarios {
  play(() => {
    office = open_office()
    office.record(office.ann, "2027-02-01")
    clerks = [copy office.clerk, invited("sam", :clerk).0]
    recording = Server.pay_runs.record(Seen.of(due(office.clerk)))
    simulate(only: [], () => {
      replies = tasks.map_index(2, i => clerks[i].post_call(recording))
      expect replies.count(reply => reply.status() == 200) == 1
    })

    expect office.clerk.send(Server.pay_runs.history()).size == 1
  })
}

test "a run is recorded once and whole, even if the server crashes or its disk fails"
    with scenarios {
  play(() => {
    office = open_office()
    office.record(office.ann, "2027-02-01")
    office.record(office.admin, "2027-02-01")
    same_call = office.clerk.with_header("idempotency-key", "first-run")
    recording = Server.pay_runs.record(Seen.of(due(office.clerk)))
    _ = simulate(() => same_call.post_call(recording))
    expect same_call.send(recording) == 1 and due(office.clerk).lines.is_empty()
    expect office.clerk.send(Server.pay_runs.one(1)).lines.size == 2
  })
}
