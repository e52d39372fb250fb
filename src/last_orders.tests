// A lead lists a town whose last orders are in the small hours, through the page.
import test_tabs { BrowserTab, css }
import server/scenarios
import ./fixtures { play_evening, salina_listing }
import ./page_steps { fill_in_hays }
import ./people { invited }
import ./planning
import ./towns

with scenarios, test_tabs

fn submit_with(tab: BrowserTab, last_orders: Str, time_zone: Str) {
  tab.type("Last orders", last_orders)
  tab.type("Its time zone", time_zone)
  tab.click(css(".town-form footer .primary"))
}

fn is_refused_at_field(tab: BrowserTab, reason: Str) -> Bool {
  tab.address() != "/towns"
    and tab.attribute("Last orders", "aria-invalid") == "true"
    and tab.has_text(css(".place-fields > div:has([type=time])"), reason)
}

test "a town isn't added unless it leaves half an hour to phone" {
  play_evening(() => {
    (dana, _) = invited("Dana", :lead)
    tab = dana.open_tab("/towns/new")
    fill_in_hays(tab)
    submit_with(tab, "01:31", "Pacific")
    expect is_refused_at_field(tab, "1:30 AM Pacific")
    expect ["Town", "Last orders", "Dish 1"].map(it => tab.value(it))
      == ["Hays", "01:31", "Fried chicken"]
    expect dana.send(Server.planning.board()).towns.is_empty()

    submit_with(tab, "01:30", "Pacific")
    expect tab.texts(css(".deadline")) == ["Until 1:30 AM Pacific · 9h 30m left"]
  })
}

test "a town that's changed to 4 AM is open until then, unless that's too late" {
  play_evening(() => {
    (dana, _) = invited("Dana", :lead)
    salina = dana.send(Server.towns.add(salina_listing()))
    tab = dana.open_tab("/towns/{salina}/edit")
    tab.type("Restaurant", "The Cozy")
    submit_with(tab, "04:00", "Central")
    expect is_refused_at_field(tab, "3:30 AM Central")
    expect tab.value("Restaurant") == "The Cozy" and tab.value("Last orders") == "04:00"
    expect dana.send(Server.towns.one(salina)).listing == salina_listing()

    tab.type("Its time zone", "Eastern")
    tab.click("Save")
    expect tab.texts(css(".deadline")) == ["Until 4:00 AM Eastern · 9h left"]

    tab.visit("/towns/{salina}/edit")
    submit_with(tab, "17:00", "Central")
    expect tab.texts(css(".deadline")) == ["Closed at 5:00 PM Central"]
  })
}
