// The example in README.md, step by step.
import test_tabs { css, open_tab }
import server/scenarios { becomes_true }
import ./account { join_by_form, sign_in_by_form }
import ./main { play }
import ./samples { stage_lines }

test "from an empty server to a resident's visit, as README.md shows" with scenarios, test_tabs {
  set_time_limit(2m)
  play(() => {
    admin = open_tab("/")
    sign_in_by_form(admin, "admin", "a-password")
    admin.click("Set up the tower")
    admin.type("Floors", "10")
    admin.type("Landings", "8, 4")
    admin.type("Minutes per floor", "6")
    admin.click("Save tower")

    admin.click("Apartments")
    admin.click("Add apartments")
    admin.type("Number", "501")
    admin.type("Floor", "5")
    for label in ["N2", "E1", "Add"] { admin.click(label) }

    ann = open_tab("/", browser: "private window")
    join_by_form(ann, "ann")
    ann.type("Apartment number", "501")
    ann.click("Ask the supervisor")

    admin.click(css("nav a[href='/people']"))
    admin.click("Confirm ann@example.com")

    expect becomes_true(15s, () => ann.is_visible("Every week"))
    for label in ["Every week", "Wed"] { ann.click(label) }
    ann.type("From", "09:00")
    ann.type("To", "11:00")
    ann.click("Reserve")

    admin.click("Strips")
    admin.click(css("a.row-link", text: "N2"))
    admin.click("Later week")
    admin.click(css(".day small", text: "Wed"))
    admin.click("09:00")
    expect admin.texts(css(stage_lines)) == [
      "Floors 10–8: Wed 10 Mar, 09:00–09:18",
      "Stop at floor 8 until Wed 10 Mar, 11:00",
      "Floors 7–4: Wed 10 Mar, 11:00–11:24",
      "Floors 3–1: Wed 10 Mar, 11:24–11:42",
    ]

    admin.click("Book 09:00")
    expect becomes_true(15s, () => ann.is_visible("Expect the cradle"))
    expect ann.texts(css(".visits > :not(ul)"))
      == ["Expect the cradle", "Wed 10 Mar, 11:12–11:18", "at your north window (N2)"]
  })
}
