// One lead takes a label off a dish while another has the town's form open, through the page.
import test_tabs { BrowserTab, css }
import server/scenarios { TestClient, wait }
import ../share/menu { Dish, Label }
import ./account { signed_in }
import ./fixtures { Convoy, change_town, chili_convoy, play_evening }
import ./planning
import ./towns

with scenarios, test_tabs

fn label_box(row: Int, label: Label) -> Text {
  css("[aria-label='Labels of dish {row}'] [value={label.name}]")
}

fn saved_menu(it: Convoy) -> List<Dish> { it.dana.send(Server.towns.one(it.salina)).listing.menu }

fn warned(it: Convoy) -> List<Text> {
  warnings = it.dana.send(Server.planning.board()).towns[0].warnings
  warnings.map(warning => copy warning.serving.name).sorted()
}

// Presses Save until the form closes, and gives `answer` whenever there's one question.
fn save_answering(tab: BrowserTab, answer: Str) {
  for _ in 0..4 {
    wait(3s)
    if tab.address() == "/towns" { return }
    if tab.count(css("button", text: answer)) == 1 { tab.click(answer) }
    tab.click("Save")
  }
}

test "a label that another lead took off stays off, until it's ticked again" {
  set_time_limit(2m)
  play_evening(() => {
    ((it, _), answer) = (chili_convoy(), each("Keep mine", "Use theirs"))
    tab = it.dana.open_tab("/towns/{it.salina}/edit")
    tab.click(label_box(2, :halal))
    tab.type("Price of dish 1", "26.00")
    change_town(signed_in("admin"), it.salina, listing => { listing.menu[1].labels = [:vegan] })
    wait(3s)
    tab.click("Save")
    tab.click(answer)
    if answer == "Use theirs" { tab.click(label_box(2, :halal)) }
    save_answering(tab, answer)
    expect saved_menu(it)[1].labels == [:vegan, :halal] and saved_menu(it)[0].price == 26.00
    expect warned(it) == ["Ann", "Bo", "Cy"]

    tab.visit("/towns/{it.salina}/edit")
    tab.click(label_box(2, :gluten_free))
    tab.click("Save")
    expect saved_menu(it)[1].labels.has(:gluten_free) and warned(it).is_empty()
  })
}
