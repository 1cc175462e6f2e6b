// Scenes about inviting people to a server that can't send mail.
import test_tabs { BrowserTab, css }
import server/scenarios { checkpoint, start, wait }
import ./account { as_foreman, mailed_code, sign_in_by_form }
import ./board { big_figures }
import ./main { play }
import ./quarry { open_quarry }
import ./loads

// What README.md gives for a local network.
const no_relay: List<Text> = ["SMTP=log", "HOSTS=nas.lan", "STET_BEHIND_PROXY=none"]

fn links(tab: BrowserTab) -> List<Text> { tab.texts(css(".invitation code")) }

// Returns the links that are then on the screen.
fn invite_by_form(office: BrowserTab, name: Str) -> List<Text> {
  wait(1s)
  office.type("Their name", name)
  office.type("Their email", "{name}@example.com")
  office.type("Their job", "loader")
  office.click("Invite")
  links(office)
}

// Returns whether the link worked.
fn choose_password(tab: BrowserTab, link: Str) -> Bool {
  tab.visit(link[(link.find_bytes("/reset#") else panic("that's no link"))..])
  tab.type("Password", "a-password")
  tab.click("Set password")
  tab.is_visible("Your password has been set.")
}

test "with no relay, the foreman is shown a link to pass on" with scenarios, test_tabs {
  play(() => {
    quarry = open_quarry()
    start(no_relay)
    office = quarry.fran.open_tab("/crew")
    (first, second) = (invite_by_form(office, "Liz"), invite_by_form(office, "Liz"))

    // That's the address that a scene's tabs use, and isn't SITE_URL.
    expect first.size == 1
      and second.size == 1
      and second[0].starts_with("https://page.test/reset#")

    liz = test_tabs.open_blank_tab(browser: "cab")
    expect not choose_password(liz, first[0]) and choose_password(liz, second[0])
    liz.click("Sign in with it")
    sign_in_by_form(liz, "liz", "a-password")
    liz.click("Mark out T1")
    expect big_figures(liz)[1] == "40t"
    expect quarry.cy.send(Server.loads.one(quarry.load_ids(quarry.day)[0])).first.by == "Liz"

    expect not choose_password(liz, second[0])
    expect invite_by_form(office, "Liz").is_empty()
    expect office.has_text(css("form"), "already has an account")
  })
}

test "whatever the mail settings, an invitation's link is either mailed or shown, and it works"
    with scenarios, test_tabs {
  play(() => {
    // Each changes `play`'s settings, which have a relay.
    (changes, can_mail): (List<Text>, Bool) = each(
      ([], true),
      (["HOSTS=nas.lan", "STET_BEHIND_PROXY=none"], true),
      (no_relay, false),
      (no_relay + ["HOST=0.0.0.0"], false),
      (["SMTP="], false),
      (["SMTP=nonsense"], false),
      (["MAIL_FROM="], false),
      (["SITE_URL="], false),
    )

    start(changes)
    (office, since) = (as_foreman().open_tab("/crew"), checkpoint())
    shown = invite_by_form(office, "liz")
    wait(30s)
    expect shown.size == if can_mail { 0 } else { 1 }
    expect since.outgoing_calls("MAIL liz@example.com").size == if can_mail { 1 } else { 0 }
    link = shown.first() else "/reset#{mailed_code("liz", since)}"
    expect choose_password(test_tabs.open_blank_tab(browser: "cab"), link)
  })
}
