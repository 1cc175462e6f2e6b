// Scenes about invitations, whose links are either mailed or shown to the foreman.
import tasks
import test_tabs { BrowserTab, css }
import server/scenarios { anonymous, checkpoint, count_writes_containing, move_clock, start, wait }
import ./helpers/board_screen { big_figures }
import ./helpers/crew { as_foreman, invited, mailed_code, sign_in_by_form, signed_in }
import ./helpers/quarry { open_quarry }
import ./account
import ./loads
import ./main { play }
import ./reset

// What README.md gives for a local network.
const no_relay: List<Text> = ["SMTP=log", "HOSTS=nas.lan", "STET_BEHIND_PROXY=none"]

fn links(tab: BrowserTab) -> List<Text> { tab.texts(css(".invitation code")) }

// Returns the links that are then on the screen.
fn invite_by_form(office: BrowserTab, name: Str, login: Str? = none) -> List<Text> {
  wait(1s)
  office.type("Their name", name)
  office.type("Their email", "{login else name}@example.com")
  office.type("Their job", "loader")
  office.click("Invite")
  links(office)
}

// Returns whether the link worked.
fn choose_password(tab: BrowserTab, link: Str) -> Bool {
  tab.visit(link[(link.find_bytes("/reset#") else panic("that's no link"))..])
  tab.type("Password", "a-password")
  tab.click("Set password")
  tab.is_visible("Your password has been set.")
}

test "a withdrawn invitation's link no longer works" with scenarios, test_tabs {
  play(() => {
    (fran, since) = (as_foreman(), checkpoint())
    fran.send(Server.people.invite("Ann", "ann@example.com", :loader))
    code = mailed_code("ann", since)
    office = fran.open_tab("/crew")
    office.click("Withdraw Ann's invitation")
    expect office.texts(css("main li strong")) == ["Fran"]
    expect anonymous().send(Server.reset.set_password(code, "a-password")) fails e
      and e.message == "This link has been used or has expired."
  })
}

test "with no relay, the foreman is shown a link to pass on" with scenarios, test_tabs {
  play(() => {
    quarry = open_quarry()
    start(no_relay)
    office = quarry.fran.open_tab("/crew")
    (first, second) = (invite_by_form(office, "Liz"), invite_by_form(office, "Liz"))

    // That's the address that a scene's tabs use, and isn't SITE_URL.
    expect first.size == 1
      and second.size == 1
      and second[0].starts_with("https://page.test/reset#")

    liz = test_tabs.open_blank_tab(browser: "cab")
    expect not choose_password(liz, first[0]) and choose_password(liz, second[0])
    liz.click("Sign in with it")
    sign_in_by_form(liz, "liz", "a-password")
    liz.click("Mark out T1")
    expect big_figures(liz)[1] == "40t"
    expect quarry.cy.send(Server.loads.one(quarry.load_ids(quarry.day)[0])).first.by == "Liz"

    expect not choose_password(liz, second[0])
    expect invite_by_form(office, "Liz").is_empty()
    expect office.has_text(css("form"), "already has an account")
  })
}

test "with no relay, someone who has forgotten their password is invited under another address"
    with scenarios, test_tabs {
  play(() => {
    quarry = open_quarry()
    start(no_relay)
    _ = quarry.load(quarry.t1)
    cab = test_tabs.open_tab("/forgot-password", browser: "cab")
    cab.type("Email", "lou@example.com")
    cab.click("Send a link")
    expect cab.is_visible("This site can't send email yet.")

    office = quarry.fran.open_tab("/crew")
    office.click("Disable Lou")
    expect choose_password(cab, invite_by_form(office, "Lou", login: "lou2")[0])
    cab.click("Sign in with it")
    sign_in_by_form(cab, "lou2", "a-password")
    cab.click("Mark out T2")
    expect big_figures(cab)[1] == "65t"
    expect quarry.load_ids(quarry.day).map(id => quarry.cy.send(Server.loads.one(id)).first.by)
      == ["Lou", "Lou"]
  })
}

test "whatever the mail settings, an invitation's link is either mailed or shown, and it works"
    with scenarios, test_tabs {
  play(() => {
    // Each changes `play`'s settings, which have a relay.
    (changes, can_mail): (List<Text>, Bool) = each(
      ([], true),
      (["HOSTS=nas.lan", "STET_BEHIND_PROXY=none"], true),
      (no_relay, false),
      (no_relay + ["HOST=0.0.0.0"], false),
      (["SMTP="], false),
      (["SMTP=nonsense"], false),
      (["MAIL_FROM="], false),
      (["SITE_URL="], false),
    )

    start(changes)
    (office, since) = (as_foreman().open_tab("/crew"), checkpoint())
    shown = invite_by_form(office, "liz")
    wait(30s)
    expect shown.size == if can_mail { 0 } else { 1 }
    expect since.outgoing_calls("MAIL liz@example.com").size == if can_mail { 1 } else { 0 }
    link = shown.first() else "/reset#{mailed_code("liz", since)}"
    expect choose_password(test_tabs.open_blank_tab(browser: "cab"), link)
  })
}

test "on a phone the link is brought into sight, and no warning comes with it"
    with scenarios, test_tabs {
  play(() => {
    quarry = open_quarry()
    start(no_relay)
    office = quarry.fran.open_tab("/crew")
    office.resize(390, 800)
    for name in ["Liz", "Bo"] {
      _ = invite_by_form(office, name)
      wait(1s)
      link = office.bounding_box(css(".invitation code"))
      expect link.y > 0.0 and link.y + link.height < office.bounding_box(css("nav")).y
      expect not office.is_visible("Dismiss")
    }
  })
}

fn code_for(foreman: scenarios.TestClient, login: Str) -> Text {
  foreman.send(Server.people.invite_by_hand("Liz", "{login}@example.com", :loader))
}

fn works(code: Str) -> Bool {
  anonymous().send(Server.reset.set_password(code, "another-password")) catch e {
    expect e.message == "This link has been used or has expired."
    return false
  }

  true
}

test "only a foreman gets a link, and only if there's no mail and that person hasn't joined"
    with scenarios {
  play(() => {
    quarry = open_quarry()
    quarry.fran.send(Server.people.set_disabled(invited("Di", :loader).1, true))
    viewer = invited("Vi", :viewer).0
    expect code_for(quarry.fran, "liz") fails e and e.kind is :forbidden

    start(no_relay)
    for member in [quarry.lou, quarry.cy, quarry.sam, viewer] {
      expect code_for(member, "liz") fails e and e.kind is :forbidden
    }

    expect code_for(anonymous(), "liz") fails e and e.kind is :signed_out
    for login in ["lou", "LOU", "di", "fran"] {
      expect code_for(quarry.fran, login) fails e and e.message.contains("already has an account")
    }

    expect signed_in("lou").send(Server.account.me()) == account.Me { name: "Lou", role: :loader }
  })
}

test "a link lasts for a week, and is neither saved nor logged" with scenarios {
  play(() => {
    start(no_relay)
    since = checkpoint()
    code = code_for(as_foreman(), "liz")
    is_late = each(false, true)
    move_clock(if is_late { 168h + 1m } else { 168h - 1m })
    expect works(code) == not is_late
    expect count_writes_containing(code) == 0 and since.places_reached(code).is_empty()
  })
}

test "a link is shown even if its first answer is lost, and ends when it's withdrawn"
    with scenarios, test_tabs {
  play(() => {
    start(no_relay)
    office = as_foreman().open_tab("/crew")
    office.set_network(:lost_reply(1), only: "invite_by_hand")
    _ = invite_by_form(office, "Liz")
    wait(30s)
    link = copy links(office)[0]
    is_withdrawn = each(false, true)
    if is_withdrawn { office.click("Withdraw Liz's invitation") }
    expect choose_password(test_tabs.open_blank_tab(browser: "cab"), link) == not is_withdrawn
    wait(5s)
    expect links(office).is_empty()
  })
}

test "a link can't open the account of someone who has since joined by mail" with scenarios {
  play(() => {
    start(no_relay)
    code = code_for(as_foreman(), "liz")
    start(["SMTP={scenarios.mail_relay_address("smtp")}"])
    _ = invited("Liz", :loader)
    expect not works(code)
  })
}

test "if someone joins just as they're invited again, only one of the links works" with scenarios {
  play(() => {
    start(no_relay)
    fran = as_foreman()
    first = code_for(fran, "liz")
    simulate(only: [], () => {
      (has_joined, second) =
        tasks.all(() => works(first), () => some(code_for(fran, "liz")) catch _ { none })
      expect has_joined == (second is none)
      if second is some(code) { expect works(code) }
    })
  })
}
