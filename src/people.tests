import test_tabs { css }
import server/scenarios { TestClient, anonymous, checkpoint }
import ./account
import ./main { play }
import ./people
import ./reset
import ./roles { Role }
import ./helpers/accounts { id_of, invited, mailed_code, signed_in }
import ./helpers/households { asking, withdraw_request }
import ./helpers/operating {
  confirm_first, finish_today, operator_with_truck, put_household_back, set_household_aside,
}

test "an admin invites an operator, demotes them, and disables them" with scenarios, test_tabs {
  play(() => {
    (office, since) = (signed_in("admin").open_tab("/account"), checkpoint())
    office.click("People")
    office.type("Their name", "ann")
    office.type("Their email", "ann@example.com")
    office.type("Their role", "operator")
    office.click("Invite")
    anonymous().send(Server.reset.set_password(mailed_code("ann", since), "a-password"))

    ann = signed_in("ann")
    expect ann.send(Server.people.list()).size == 2
    office.click("Manage ann@example.com")
    office.click("Make household")
    expect ann.send(Server.people.list()) fails e and e.kind is :forbidden
    office.click("Manage ann@example.com")
    office.click("Disable")
    expect ann.send(Server.people.list()) fails e and e.kind is :signed_out
  })
}

test "an operator can't give a role, or change their equals or an admin" with scenarios {
  play(() => {
    ((ann, _), _) = (invited("ann", :operator), invited("bo", :operator))
    inviting = Server.people.invite("cy", "cy@example.com", :operator)
    expect ann.send(inviting) fails e and e.kind is :forbidden
    for person in ann.send(Server.people.list()) {
      expect ann.send(Server.people.set_disabled(person.id, true)) fails e and e.kind is :forbidden
    }
  })
}

test "an admin can disable another, even the first, but not themselves" with scenarios {
  play(() => {
    ((ann, ann_id), first) = (invited("ann", :admin), signed_in("admin"))
    ann.send(Server.people.set_disabled(id_of(ann, "admin"), true))
    expect first.send(Server.people.list()) fails e and e.kind is :signed_out
    expect ann.send(Server.people.set_disabled(ann_id, true)) fails e and e.kind is :forbidden
  })
}

test "a household isn't made an operator or an admin until its request is withdrawn or done"
    with scenarios {
  play(() => {
    (admin, binta) = (operator_with_truck(), asking("binta", 2_000))
    id = id_of(admin, "binta")
    role = each(Role.operator, Role.admin)
    expect_no_promotion(admin, binta, id, role)
    set_household_aside(admin, binta, :unreachable)
    expect_no_promotion(admin, binta, id, role)
    put_household_back(admin, binta)
    if each("withdraws", "is emptied") == "withdraws" {
      withdraw_request(binta)
    } else {
      trip_id = confirm_first(admin)
      expect_no_promotion(admin, binta, id, role)
      finish_today(admin, trip_id)
    }

    admin.send(Server.people.set_role(id, role))
    expect binta.send(Server.account.me()).role == role
  })
}

fn expect_no_promotion(admin: TestClient, household: TestClient, id: Str, role: Role) {
  expect admin.send(Server.people.set_role(id, role)) fails e
    and e.message.contains("has a request that isn't finished")
  expect household.send(Server.account.me()).role is :household
}

test "an admin is told why a household can't be promoted" with scenarios, test_tabs {
  play(() => {
    _ = asking("binta", 2_000)
    office = signed_in("admin").open_tab("/people")
    office.click("Manage binta@example.com")
    office.click("Make operator")
    expect office.has_text(css("#notices"), "could find its neighbors' limits")
  })
}
