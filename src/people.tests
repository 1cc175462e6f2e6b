import test_tabs { css }
import server/scenarios { anonymous, becomes_true, checkpoint, wait }
import ./helpers/board_screen { big_figures }
import ./helpers/crew { as_foreman, id_of, invited, mailed_code, signed_in }
import ./helpers/quarry { open_quarry }
import ./loads
import ./main { play }
import ./reset

test "a foreman invites an operator, moves them to another station, and disables them"
    with scenarios, test_tabs {
  play(() => {
    (office, since) = (as_foreman().open_tab("/"), checkpoint())
    office.click("Crew")
    office.type("Their name", "Ann")
    office.type("Their email", "ann@example.com")
    office.type("Their job", "crusher")
    office.click("Invite")
    anonymous().send(Server.reset.set_password(mailed_code("ann", since), "a-password"))

    ann = signed_in("ann")
    expect ann.send(Server.account.me()).role == :crusher
    office.click("Ann: Stockpile")
    expect ann.send(Server.account.me()).role == :stockpile
    expect office.texts(css("[aria-pressed=true]")) == ["Stockpile"]
    office.click("Disable Ann")
    expect ann.send(Server.account.me()) fails e and e.kind is :signed_out
  })
}

test "making a foreman asks first, and demoting one takes their powers away"
    with scenarios, test_tabs {
  play(() => {
    ((ann, _), office) = (invited("Ann", :loader), as_foreman().open_tab("/crew"))
    office.click("Ann: Foreman")
    expect ann.send(Server.people.list()) fails e and e.kind is :forbidden
    office.click("Make foreman")
    expect ann.send(Server.people.list()).size == 2
    office.click("Ann: Loader")
    expect ann.send(Server.people.list()) fails e and e.kind is :forbidden
  })
}

test "someone who is disabled loses the board, and their load can still arrive"
    with scenarios, test_tabs {
  play(() => {
    quarry = open_quarry()
    lou = quarry.lou.open_tab("/")
    lou.click("Mark out T1")
    lou.click("Reports")
    quarry.fran.send(Server.people.set_disabled(id_of(quarry.fran, "Lou"), true))
    expect becomes_true(1m, () => lou.is_visible("Your session has ended."))
    lou.back()
    wait(5s)
    expect not ["T1", "40", "Delivered"].any(words => lou.screen().contains(words))

    cy = quarry.cy.open_tab("/")
    cy.click("Mark in T1")
    expect big_figures(cy)[0] == "40t"
  })
}

test "someone's lines keep their name, whatever a foreman does to their account" with scenarios {
  play(() => {
    quarry = open_quarry()
    (load, lou_id) = (quarry.load(quarry.t1), id_of(quarry.fran, "Lou"))
    renaming = Server.people.invite("Lee", "lou@example.com", :viewer)
    expect quarry.fran.send(renaming) fails e and e.message.contains("already has an account")
    expect quarry.fran.send(Server.people.withdraw(lou_id)) fails e
      and e.message.contains("can't be withdrawn")
    expect quarry.lou.send(Server.account.me()) == account.Me { name: "Lou", role: :loader }
    quarry.fran.send(Server.people.set_disabled(lou_id, true))
    expect quarry.cy.send(Server.loads.one(load)).first.by == "Lou"
  })
}

test "an operator can't invite anyone, or change their own station" with scenarios {
  play(() => {
    (ann, ann_id) = invited("Ann", each(:loader, :stockpile))
    inviting = Server.people.invite("Cy", "cy@example.com", :viewer)
    expect ann.send(inviting) fails e and e.kind is :forbidden
    expect ann.send(Server.people.set_role(ann_id, :crusher)) fails e and e.kind is :forbidden
  })
}

test "a foreman can disable another, even the first, but not themselves" with scenarios {
  play(() => {
    ((ann, ann_id), first) = (invited("Ann", :foreman), as_foreman())
    ann.send(Server.people.set_disabled(id_of(ann, "Fran"), true))
    expect first.send(Server.people.list()) fails e and e.kind is :signed_out
    expect ann.send(Server.people.set_disabled(ann_id, true)) fails e and e.kind is :forbidden
    expect ann.send(Server.people.set_role(ann_id, :loader)) fails e and e.kind is :forbidden
  })
}
