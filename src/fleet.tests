import test_tabs { BrowserTab, css }
import server/scenarios
import ./helpers/crew { as_foreman }
import ./helpers/quarry { add_truck }
import ./main { play }

fn add_by_form(tab: BrowserTab, name: Str, payload: Str) {
  tab.type("Name or number", name)
  tab.type("Payload in tonnes", payload)
  tab.click("Add truck")
}

test "the foreman adds, edits and parks trucks" with scenarios, test_tabs {
  play(() => {
    tab = as_foreman().open_tab("/fleet")
    expect tab.is_visible("No trucks yet. Add the first one below.")
    add_by_form(tab, "T10", "40")
    add_by_form(tab, "T2", "25")
    expect tab.texts(css("tbody tr")) == ["T2 25 t Working Edit Park", "T10 40 t Working Edit Park"]

    tab.click("Edit T2")
    tab.type(css("dialog input[inputmode]"), "28")
    tab.click("Save")
    tab.click("Park T10")
    expect tab.texts(css("tbody tr"))
      == ["T2 28 t Working Edit Park", "T10 40 t Parked Edit Unpark"]
  })
}

test "a truck needs a name of its own and a likely payload" with scenarios, test_tabs {
  play(() => {
    foreman = as_foreman()
    (_, second) = (add_truck(foreman, "Volvo", 40), add_truck(foreman, "Bell", 30))
    tab = foreman.open_tab("/fleet")
    add_by_form(tab, "volvo ", "40")
    expect tab.is_visible("There's already a truck called Volvo.")
    add_by_form(tab, "Cat", each("0", "4000"))
    expect tab.is_visible("Enter whole tonnes, from 1 to 500.")

    renaming = Edit.of(
      TruckDetails { name: "Bell", payload: 30 },
      TruckDetails { name: "VOLVO", payload: 30 },
    )
    expect foreman.send(Server.fleet.update(second, renaming)) fails e and e.kind is :invalid
    expect foreman.send(Server.fleet.list()).map(it => it.details.name) == ["Bell", "Volvo"]
  })
}
