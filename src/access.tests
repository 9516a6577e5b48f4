import calls { Edit, Seen }
import server/access_test { Customer }
import server/request_search
import server/scenarios { TestClient, anonymous }
import server/two_worlds
import ../share/absence { dates_of, on }
import ../share/contract { started, with_week }
import ../share/policy { Allowance, Amendment, stepped }
import ./allowance
import ./clients { id_of, invited, joined, signed_in }
import ./main { play }
import ./office {
  Office, open_office, own_sheet, record_run, return_shown, save_contract, send_report,
}
import ./people
import ./reports
import ./sheets

// This fails if a user can see or change what's another's, or use what's only for staff. It finds
// each export by itself. What's meant to be shared is listed here.
test "each route keeps users apart" with scenarios {
  set_time_limit(5m)
  access_test.run(play_with_allowance, set_up_users, [
    :shared("/_calls/account/join"),
    :shared("/_calls/clerks/mine"),
    :shared("/_calls/reset/*"),
    :shared("/_calls/allowance/terms"),
  ])
}

// The test above lets a `:shared` route send anything. This one plays a scene twice, changing only
// a secret, and fails if any route then sends an outsider something different.
test "only staff can tell what an employee's email address is" with scenarios {
  set_time_limit(5m)
  two_worlds.run(play_with_allowance, worlds => {
    (admin, (bo, _)) = (signed_in("admin"), invited("bo"))
    _ = worlds.secretly_either(
      owner: admin,
      outsiders: [bo, anonymous()],
      () => admin.post_call(Server.people.invite("Ann", "ann@example.com", :employee)),
      () => admin.post_call(Server.people.invite("Ann", "amy@example.com", :employee)),
    )
    bo.send(Server.reports.send(dates_of("2027-02-01")))
  })
}

// The outsiders are a colleague of Ann's, the admin and a former clerk.
fn office_with_outsiders(allowed: Allowance) -> (Office, List<TestClient>) {
  (office, bo, (former, former_id)) = (open_office(allowed), joined("bo"), invited("sam", :clerk))
  office.admin.send(Server.people.set_role(former_id, :employee))
  (office, [bo, copy office.admin, former])
}

// The outsiders make changes of their own, since a reply to one could give the secret away.
fn carry_on(office: Office, outsiders: [TestClient], dates: Str) {
  office.admin.send(Server.allowance.set_time_zone("Asia/Tokyo"))
  for outsider in outsiders { _ = send_report(outsider, dates) }
}

test "neither a colleague, an admin nor a former clerk can tell that Ann has been off sick"
    with scenarios {
  set_time_limit(5m)
  two_worlds.run(play, worlds => {
    (office, outsiders) = office_with_outsiders(usual)
    _ = own_sheet(office.ann)  // This puts her id among those that the outsiders will try.
    _ = worlds.secretly(owner: office.ann, outsiders: outsiders + [anonymous()], () => {
      office.record(office.ann, "2027-02-01")
      record_run(office.clerk)
      office.ann.post_call(Server.reports.send(dates_of("2027-02-02")))
    })

    carry_on(office, outsiders, "2027-02-01 2027-02-02")
  })
}

test "neither a colleague, an admin nor a former clerk can tell that a day was returned"
    with scenarios {
  set_time_limit(5m)
  two_worlds.run(play, worlds => {
    (office, outsiders) = office_with_outsiders(usual)
    seen = office.review(office.ann, send_report(office.ann, "2027-02-01 2027-02-02").number)
    _ = worlds.secretly(owner: office.ann, outsiders: outsiders + [anonymous()], () => {
      return_shown(office.clerk, seen)
      office.ann.send(Server.reports.withdraw(Seen.of(own_sheet(office.ann).reports[0])))
      office.ann.post_call(Server.reports.send(dates_of("2027-02-02")))
    })

    carry_on(office, outsiders, "2027-02-01 2027-02-02")
  })
}

test "neither a colleague, an admin nor a former clerk can tell that anyone has a contract"
    with scenarios {
  set_time_limit(5m)
  two_worlds.run(play, worlds => {
    (office, outsiders) = office_with_outsiders(stepped)
    office.admin.send(Server.people.invite("cy", "cy@example.com", :employee))
    (ann_id, cy_id) = (own_sheet(office.ann).employee_id, id_of(office.admin, "cy"))
    _ = worlds.secretly(owner: office.ann, outsiders: outsiders + [anonymous()], () => {
      for id in [ann_id, cy_id] { save_contract(office.clerk, id, started("2020-01-01")) }
      office.ann.post_call(Server.sheets.mine())
    })

    office.admin.send(Server.people.withdraw(cy_id))
    carry_on(office, outsiders, "2027-02-01")
  })
}

test "no request breaks a rule or crashes its handler" (seed: request_search.Seed) with scenarios {
  set_time_limit(5m)
  request_search.run(
    play_with_allowance,
    seed,
    set_up_users,
    except: [
      "POST /_calls/account/join",
      "POST /_calls/allowance/set_first",
      "POST /_calls/allowance/set_time_zone",
    ],
    requests: 300,
  )
}

// The search above never has a day to pay or an invitation to withdraw, so this one starts with
// both. It can't replace that one, since it only replays the set-up's decision, which is out of
// date by then. Its set-up is slower, so it has fewer seeds.
type FewSeeds = u8 where it < 24

test "no request breaks a rule when a pay run is due and an invitation is open" (seed: FewSeeds)
    with scenarios {
  set_time_limit(5m)
  request_search.run(
    play_with_allowance,
    seed,
    set_up_open_work,
    except: [
      "POST /_calls/account/join",
      "POST /_calls/allowance/set_first",
      "POST /_calls/allowance/set_time_zone",
      "POST /_calls/review/accept",
      "POST /_calls/review/send_back",
    ],
    requests: 300,
  )
}

fn set_up_open_work(name: Str) -> Customer {
  customer = set_up_users(name)
  office = Office { admin: customer.staff[0], clerk: customer.staff[1], ann: customer.people[0] }
  office.record(office.ann, "2027-02-08")

  office.admin.send(Server.people.invite("guest-{name}", "guest-{name}@example.com", :employee))
  guest_id = id_of(office.admin, "guest-{name}")
  _ = office.admin.send(Server.people.rename(guest_id, Edit.of("guest-{name}", "Guest {name}")))
  office.admin.send(Server.people.set_role(guest_id, :clerk))
  save_contract(office.clerk, guest_id, started("2027-04-01"))
  customer
}

const usual = Allowance { full: 3, half: 2 }

fn play_with_allowance(scene: fn()) {
  play(() => {
    signed_in("admin").send(Server.allowance.set_first(usual))
    scene()
  })
}

// List what a lower role may use after `except`, so that a route that's added later is refused too.
const only_for_admins = """
  /_calls/people/* /_calls/allowance/* except /_calls/allowance/terms /_calls/people/list
  /_calls/people/invite /_calls/people/withdraw /_calls/people/set_disabled /_calls/people/rename
  """

// This is called for each of two users, on one server. If the test can't make an export work, it
// prints a line to add here, and a release waits for that.
fn set_up_users(name: Str) -> Customer {
  (user, signed_out, admin) = (joined(name), joined("old-{name}"), signed_in("admin"))
  expect signed_out.post("/_calls/sign_out", "").status() == 204
  ((clerk, _), (leaver, leaver_id)) =
    (invited("clerk-{name}", :clerk), invited("left-{name}", :clerk))
  user.send(
    Server.reports.correct(Seen.of(send_report(user, "2027-02-01")), dates_of("2027-02-02"))
  )
  contract = with_week(
    with_week(started("2020-01-01"), "2026-01-01", :shifts(3)),
    "2027-04-01",
    :weekdays([1, 2]),
  )
  save_contract(clerk, own_sheet(user).employee_id, contract)

  change = Amendment { starts: on("2027-04-01"), allowance: stepped }
  _ = admin.send(Server.allowance.correct_first(Edit.of(usual, stepped)))
  _ = admin.send(Server.allowance.correct_first(Edit.of(stepped, usual)))
  admin.send(Server.allowance.schedule(change.starts, stepped))
  admin.send(Server.allowance.cancel(Seen.of(change)))
  Customer {
    people: [user],
    staff: [copy admin, copy clerk],  // They may see every user's data.
    staff_only: [
      "/_calls/people/*", "/pay-runs/:number/csv", "/_calls/pay_runs/*", "/_calls/team/*",
      "/_calls/contracts/*", "/_calls/review/queue", "/_calls/review/one", "/_calls/review/accept",
      "/_calls/review/send_back", "/_calls/routine_reports/*", "/_calls/allowance/set_first",
      "/_calls/allowance/correct_first", "/_calls/allowance/schedule", "/_calls/allowance/cancel",
      "/_calls/allowance/set_time_zone",
    ],
    refused: [(signed_out, "/_calls/account/me"), (clerk, only_for_admins)],
    leavers: [(leaver, admin.new_call(Server.people.set_disabled(leaver_id, true)))],
  }
}
