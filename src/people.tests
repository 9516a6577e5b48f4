import tasks
import test_tabs { css, open_tab }
import server/scenarios { TestClient, anonymous, checkpoint }
import ./access { Duty }
import ./account
import ./clients { id_of, invited, mailed_code, signed_in }
import ./main { play }
import ./office { Office, empty_office_in_january, open_office, own_sheet, record_run }
import ./pay_runs
import ./people
import ./reset
import ./roles { Role }
import ./team

test "an admin invites someone as a clerk, demotes them, and disables them"
    with scenarios, test_tabs {
  play(() => {
    (office, since) = (signed_in("admin").open_tab("/account"), checkpoint())
    office.click("People")
    office.click("Invite someone")
    office.type("Their name", "ann")
    office.type("Their email", "ann@example.com")
    office.type("Their role", "clerk")
    office.click("Invite")
    anonymous().send(Server.reset.set_password(mailed_code("ann", since), "a-password"))

    ann = signed_in("ann")
    expect ann.send(Server.people.list()).size == 2
    office.click("Change ann@example.com")
    office.click("Make them an employee")
    office.click("Change role")
    expect ann.send(Server.people.list()) fails e and e.kind is :forbidden
    office.click("Change ann@example.com")
    office.click("Disable")
    expect ann.send(Server.people.list()) fails e and e.kind is :signed_out
  })
}

test "staff can't give a role, or change their equals or an admin" with scenarios {
  play(() => {
    ((ann, _), _) = (invited("ann", :clerk), invited("bo", :clerk))
    inviting = Server.people.invite("cy", "cy@example.com", :clerk)
    expect ann.send(inviting) fails e and e.kind is :forbidden
    for person in ann.send(Server.people.list()) {
      expect ann.send(Server.people.set_disabled(person.id, true)) fails e and e.kind is :forbidden
    }
  })
}

test "a clerk can't make a clerk, by a change of role or by an invitation" with scenarios {
  play(() => {
    clerk = empty_office_in_january().clerk
    before = clerk.send(Server.people.list())
    for call in [
      Server.people.set_role(id_of(clerk, "ann"), :clerk),
      Server.people.invite("cy", "cy@example.com", :clerk),
    ] {
      expect clerk.send(call) fails e
        and e.kind is :forbidden
        and e.message == "You aren't allowed to do that."
    }

    expect clerk.send(Server.people.list()) == before
  })
}

test "the server lets each role manage people just as the page is told that it may" with scenarios {
  play(() => {
    ((caller, _), (_, ann_id)) =
      (invited("kim", each(Role.employee, Role.clerk, Role.admin)), invited("ann"))
    duties = caller.send(Server.account.me()).duties
    for (reply, duty) in [
      (caller.post_call(Server.people.list()), Duty.invite),
      (caller.post_call(Server.people.invite("bo", "bo@example.com", :employee)), Duty.invite),
      (caller.post_call(Server.people.rename(ann_id, Edit.of("ann", "Amy"))), Duty.invite),
      (caller.post_call(Server.people.set_disabled(ann_id, true)), Duty.invite),
      (caller.post_call(Server.people.invite("cy", "cy@example.com", :clerk)), Duty.give_roles),
      (caller.post_call(Server.people.set_role(ann_id, :clerk)), Duty.give_roles),
    ] {
      expect reply.status() == if duties.has(duty) { 200 } else { 403 }
    }
  })
}

test "an admin can disable another, even the first, but not themselves" with scenarios {
  play(() => {
    ((ann, ann_id), first) = (invited("ann", :admin), signed_in("admin"))
    ann.send(Server.people.set_disabled(id_of(ann, "admin"), true))
    expect first.send(Server.people.list()) fails e and e.kind is :signed_out
    expect ann.send(Server.people.set_disabled(ann_id, true)) fails e and e.kind is :forbidden
  })
}

test "a clerk corrects a name, which its owner can't" with scenarios, test_tabs {
  play(() => {
    ((clerk, _), (ann, ann_id)) = (invited("pat", :clerk), invited("ann"))
    expect ann.send(Server.people.rename(ann_id, Edit.of("ann", "Bo"))) fails e
      and e.kind is :forbidden
    desk = clerk.open_tab("/people")
    desk.click("Change ann@example.com")
    desk.click("Rename")
    desk.type("Their name", "Ann Okafor")
    desk.click("Save")
    expect ann.open_tab("/account").is_visible("Ann Okafor, employee")
  })
}

test "a name has up to 100 characters, and isn't blank" with scenarios {
  play(() => {
    Office { clerk, ann, .. } = empty_office_in_january()
    ann_id = id_of(clerk, "ann")
    for name in ["   ", "a".repeat(101)] {
      expect clerk.send(Server.people.rename(ann_id, Edit.of("ann", name))) fails e
        and e.message == "Enter a name of up to 100 characters."
    }

    _ = clerk.send(Server.people.rename(ann_id, Edit.of("ann", "a".repeat(100))))
    expect own_sheet(ann).name == "a".repeat(100)
  })
}

test "withdrawing an invitation ends its link, removes its sheet and frees its address"
    with scenarios, test_tabs {
  play(() => {
    (clerk, since) = (open_office().clerk, checkpoint())
    clerk.send(Server.people.invite("bo", "bo@example.com", :employee))
    code = mailed_code("bo", since)
    expect names_on_sheets(clerk) == ["Admin", "ann", "bo", "pat"]

    desk = clerk.open_tab("/people")
    desk.click("Change bo@example.com")
    desk.click("Withdraw the invitation")
    expect not desk.is_visible("bo@example.com")
    expect names_on_sheets(clerk) == ["Admin", "ann", "pat"]
    expect anonymous().send(Server.reset.set_password(code, "a-password")) fails e
      and e.message == "This link has been used or has expired."
    expect own_sheet(invited("bo").0).name == "bo"
  })
}

fn names_on_sheets(clerk: TestClient) -> List<Text> {
  clerk.send(Server.team.summaries()).map(summary => copy summary.name).sorted()
}

test "someone who has joined can't be withdrawn, and stays in pay runs" with scenarios {
  play(() => {
    office = open_office()
    (admin, ann_id) = (office.admin, own_sheet(office.ann).employee_id)
    office.record(office.ann, "2027-02-01")
    record_run(office.clerk)
    office.record(office.ann, "2027-02-02")

    // None of these makes her an invitee again.
    anonymous().send(Server.reset.send_link("ann@example.com"))
    admin.send(Server.people.set_disabled(ann_id, each(false, true)))
    expect admin.send(Server.people.invite("amy", "ann@example.com", :employee)) fails e
      and e.kind is :invalid
    expect admin.send(Server.people.withdraw(ann_id)) fails e
      and e.message.contains("may be in use")

    expect office.clerk.send(Server.pay_runs.one(1)).lines[0].name == "ann"
    expect office.clerk.send(Server.pay_runs.next(none)).lines[0].name == "ann"
  })
}

test "an employee can't withdraw an invitation, and nor can a clerk withdraw a clerk's"
    with scenarios {
  play(() => {
    office = open_office()
    office.admin.send(Server.people.invite("bo", "bo@example.com", :employee))
    office.admin.send(Server.people.invite("sam", "sam@example.com", :clerk))
    for (caller, name) in [(office.ann, "bo"), (office.clerk, "sam")] {
      expect caller.send(Server.people.withdraw(id_of(office.admin, name))) fails e
        and e.kind is :forbidden
    }

    expect names_on_sheets(office.clerk) == ["Admin", "ann", "bo", "pat", "sam"]
  })
}

test "if someone joins as their invitation is withdrawn, exactly one of the two succeeds"
    with scenarios {
  play(() => {
    (clerk, since) = (open_office().clerk, checkpoint())
    clerk.send(Server.people.invite("bo", "bo@example.com", :employee))
    joining = Server.reset.set_password(mailed_code("bo", since), "a-password")
    withdrawing = Server.people.withdraw(id_of(clerk, "bo"))
    statuses = simulate(only: [], () => tasks.map_index(2, i => {
      if i == 0 {
        anonymous().post_call(joining).status()
      } else {
        clerk.post_call(withdrawing).status()
      }
    }))

    expect (statuses[0] == 200) != (statuses[1] == 200)
    expect names_on_sheets(clerk).has("bo") == (statuses[0] == 200)
  })
}

test "on People, there's a clear gap between a role and its badge" with scenarios, test_tabs {
  set_time_limit(2m)
  play(() => {
    admin = signed_in("admin")
    admin.send(Server.people.invite("kim", "kim@example.com", :clerk))
    admin.send(Server.people.set_disabled(id_of(admin, "kim"), true))
    desk = admin.open_tab("/people")
    desk.resize(1280, 800)
    marked = css("tbody tr:last-child :is(.role, .badge)")
    expect desk.texts(marked) == ["Payroll clerk", "Invited", "Disabled"]
    boxes = desk.bounding_boxes(marked)
    for i in 1..3 {
      expect boxes[i].x - (boxes[i - 1].x + boxes[i - 1].width) >= 8.0
    }
  })
}
