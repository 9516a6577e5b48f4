import server/scenarios { anonymous }
import ./main { play }
import ./office { open_office, record_run }

test "only a clerk can download a run, which has a row for each day" with scenarios {
  play(() => {
    office = open_office()
    office.record(office.ann, "2027-02-01 2027-02-02 2027-02-03")
    record_run(office.clerk)
    office.record(office.ann, "2027-01-04")
    record_run(office.clerk)
    expect office.clerk.get("/pay-runs/2/csv").body.lines()[1..] == [
      `"ann","ann@example.com","2027-01-04","","full","1.0"`,
      `"ann","ann@example.com","2027-02-03","full","half","-0.5"`,
    ]
    expect office.clerk.get("/pay-runs/3/csv").status() == 404
    expect [office.ann, office.admin, anonymous()].map(it => it.get("/pay-runs/2/csv").status())
      == [403, 403, 401]
  })
}
