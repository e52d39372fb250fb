// The example in README.md, step by step.
import test_tabs { css, open_tab }
import server/scenarios
import ./account { sign_in_by_form }
import ./main { play }
import ./page_steps { dish, placed }

test "the README's example goes from an empty server to a placed order" with scenarios, test_tabs {
  set_time_limit(2m)
  play(() => {
    tab = open_tab("/")
    sign_in_by_form(tab, "admin", "a-password")

    tab.click("Add a town")
    tab.type("Town", "Winslow")
    tab.type("Restaurant", "Corner Diner")
    tab.type("Last orders", "02:30")
    tab.type("Its time zone", "Arizona")
    tab.click("Paste a menu")
    tab.type(css("textarea"), "Cheeseburger 10.00\nBean chili 9.50 vegan, gluten-free")
    tab.click("Add 2 dishes")
    tab.click("Add to tonight")

    tab.click(css("nav a", showing: "Crew"))
    tab.click("Invite someone")
    tab.type("Their name", "Ann")
    tab.type("Their email", "ann@example.com")
    tab.click("Invite")

    tab.click("My dinner")
    tab.click(dish("Bean chili"))

    tab.click("Towns")
    expect tab.texts(css(".headcount")) == ["1 of 2 fed. Ann would go unfed."]
    tab.click(css("button", text: "Stop here"))
    tab.click("Freeze picks and get the order")

    expect tab.texts(css(".slip :is(.quantity, li strong, .number)"))
      == ["1×", "Bean chili", "$9.50", "$9.50"]
    expect tab.is_visible("Missing: nothing is ordered for Ann.")
    tab.click(placed)
    expect tab.is_visible("The order is placed")
  })
}
