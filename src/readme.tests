// The steps under "Passing your first rule" in README.md.
import test_tabs { css, open_tab }
import server/scenarios
import ./main { play }
import ./scenes { join_by_form, shelves, sign_in_by_form }

test "the README's example ends with a first rule in force" with scenarios, test_tabs {
  play(() => {
    (admin, ann) = (open_tab("/"), open_tab("/", browser: "private"))
    sign_in_by_form(admin, "admin", "a-password")
    join_by_form(ann, "ann")

    admin.click("Housemates")
    for name in ["admin", "ann"] { admin.click("Move in {name}@example.com") }
    admin.click("Rules")
    admin.click("Propose a rule")
    admin.type("The rule, in one line", "Quiet after ten")
    admin.click("Put it to a vote")
    admin.click("For: Quiet after ten")

    ann.reload()
    ann.click(css("nav a[href='/votes']"))
    ann.click("For: Quiet after ten")
    admin.reload()
    admin.click("Close vote: Quiet after ten")
    admin.click("Close the vote")

    admin.click("Rules")
    expect shelves(admin) == ["Quiet after ten", "", ""]
    expect admin.is_visible("Term: 1 month") and admin.is_visible("2 of 2 supporters still here")
  })
}
