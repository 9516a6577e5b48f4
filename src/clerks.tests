import tasks
import test_tabs { css }
import server/scenarios { TestClient, anonymous, wait }
import ../share/absence { on }
import ./account
import ./allowance
import ./clients { id_of, invited, signed_in }
import ./main { play }
import ./office { Office, office_with_paid_run, open_office, own_sheet }
import ./people
import ./sheets

test "a sheet lists a clerk who has stopped, but not one who never joined"
    with scenarios, test_tabs {
  play(() => {
    Office { admin, ann, .. } = office_with_paid_run()
    (_, kim_id) = invited("kim", :clerk)
    admin.send(Server.people.invite("lou", "lou@example.com", :clerk))
    role = each(Role.employee, Role.admin, Role.clerk)
    admin.send(Server.people.set_role(kim_id, role))
    admin.send(Server.people.set_disabled(kim_id, role is :clerk))
    admin.send(Server.people.withdraw(id_of(admin, "lou")))

    tab = ann.open_tab("/")
    (present, former) = (css(".present-clerks li :not(div)"), css(".former-clerks li :not(div)"))
    expect tab.texts(present) == ["pat", "pat@example.com", "Payroll clerk"]
    expect tab.texts(former) == ["kim", "kim@example.com", "Clerk until Jan 8, 2027"]

    admin.send(Server.people.set_role(kim_id, :clerk))
    admin.send(Server.people.set_disabled(kim_id, false))
    wait(5s)
    expect tab.texts(css(".present-clerks b")) == ["pat", "kim"] and tab.count(former) == 0
  })
}

test "the other former clerks are listed latest first, by today's names and the employer's dates"
    with scenarios {
  play(() => {
    office = open_office()
    (admin, (kim, kim_id), (_, lou_id)) =
      (office.admin, invited("kim", :clerk), invited("lou", :clerk))
    admin.send(Server.allowance.set_time_zone("Pacific/Pago_Pago"))
    admin.send(Server.people.set_role(kim_id, :employee))
    wait(24h)
    admin.send(Server.people.set_role(lou_id, :employee))
    wait(1s)
    admin.send(Server.people.set_disabled(id_of(admin, "pat"), true))
    office.rename("lou", "Bo")

    expect office.ann.send(Server.clerks.mine()).former == [
      FormerClerk { email: "pat@example.com", name: "pat", until: on("2027-03-01") },
      FormerClerk { email: "lou@example.com", name: "Bo", until: on("2027-03-01") },
      FormerClerk { email: "kim@example.com", name: "kim", until: on("2027-02-28") },
    ]
    expect kim.send(Server.clerks.mine()).former.map(it => copy it.name) == ["pat", "Bo"]
  })
}

test "a clerk who is demoted and disabled as a sheet is read is on just one of its lists"
    with scenarios {
  play(() => {
    Office { admin, ann, .. } = open_office()
    pat_id = id_of(admin, "pat")
    _ = simulate(only: [], () => tasks.map_index(3, i => {
      if i == 0 { admin.send(Server.people.set_role(pat_id, :employee)) }
      if i == 1 { admin.send(Server.people.set_disabled(pat_id, true)) }
      listed = ann.send(Server.clerks.mine())
      expect listed.present.size + listed.former.size == 1
    }))

    expect ann.send(Server.clerks.mine()).former.size == 1
  })
}

type Step = join | make_clerk | give(Role) | set_disabled(Bool) | invite_again(Role) | withdraw
type Steps = List<Step> where 5 <= it.size <= 10

test "whoever has been able to read a sheet stays on its lists, with the day that they stopped" (
  has_joined: Bool,
  steps: Steps,
) with scenarios {
  set_time_limit(2m)
  play(() => {
    office = open_office()
    take_step(office.admin, if has_joined { :join } else { :invite_again(:clerk) })
    var could_read = has_joined, stopped: Date? = none
    for step in steps {
      wait(13h)
      take_step(office.admin, step)
      can_read = can_kim_read(office.ann)
      if could_read and not can_read { stopped = time.date(Clock.now()) }
      could_read = can_read

      listed = office.ann.send(Server.clerks.mine())
      expect listed.present.any(it => it.email == "kim@example.com" and it.has_joined) == can_read
      expect listed.former.first()?.until == if can_read { none } else { stopped }
    }
  })
}

// Tries to do this to Kim's account. If she has none, she's first invited as a clerk.
fn take_step(admin: TestClient, step: Step) {
  kim = admin.send(Server.people.list()).first_where(it => it.email == "kim@example.com")
  if step is :join and kim?.is_invited != false and kim?.is_disabled != true {
    _ = invited("kim", kim?.role else :clerk)
  } else if kim is none {
    admin.send(Server.people.invite("kim", "kim@example.com", :clerk))
  }

  id = id_of(admin, "kim")
  match step {
    :join => {}
    :make_clerk => admin.send(Server.people.set_role(id, :clerk))
    :give(role) => admin.send(Server.people.set_role(id, role))
    :set_disabled(is_disabled) => admin.send(Server.people.set_disabled(id, is_disabled))
    :invite_again(role) => _ = admin.post_call(Server.people.invite("kim", "kim@example.com", role))
    :withdraw => _ = admin.post_call(Server.people.withdraw(id))
  }
}

fn can_kim_read(employee: TestClient) -> Bool {
  reading = Server.sheets.of_employee(own_sheet(employee).employee_id)
  anonymous().post_call(Server.account.sign_in("kim@example.com", "a-password")).status() == 200
    and signed_in("kim").post_call(reading).status() == 200
}
