import server/scenarios { anonymous }
import ../share/absence { dates_of }
import ./account { joined }
import ./main { play }

test "a date can be reported once by each employee, and not by a visitor" with scenarios {
  play(() => {
    (ann, bo) = (joined("ann"), joined("bo"))
    reporting = Server.reports.send(dates_of("2027-02-01 2027-02-02"))
    ann.send(reporting)
    bo.send(reporting)
    expect ann.send(reporting) fails e and e.message == "You've already reported 2027-02-01."
    expect anonymous().send(reporting) fails e and e.kind is :signed_out
  })
}
