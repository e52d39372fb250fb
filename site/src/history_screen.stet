// The nights on which a town was chosen. A lead can open each one's order.
import locale
import extra/data_table
import ../../src/account
import ../../src/history { Stop }
import ./parts { dollars }
import ./shell { Shell }

view HistoryScreen() at "/orders" in Shell {
  live stops = await Server.history.stops()
  live me = await Server.account.me()
  live columns = columns_for(@me.is_lead)
  live table = data_table.table(@stops, stop => "{stop.night}", @columns, default_sort: "-night")

  <title>"Our stops"</title>
  <header>
    <hgroup><h1>"Our stops"</h1><p>"Where each chase ended, and what was for dinner."</p></hgroup>
    if not @stops.is_empty() { <div class="row"><data_table.Search table={@table}/></div> }
  </header>
  <data_table.Table table={@table} label="Our stops" empty="No town has been chosen yet.">
    view cell(stop, field) {
      match field {
        "night" => <NightCell stop={stop} has_link={@me.is_lead}/>
        "is_placed" => if stop.is_placed {
          "Placed"
        } else {
          <span class="badge warning">"Not placed"</span>
        }
        "total" => if stop.total is some(total) { {dollars(total)} }
        else => "{@table.cell_text(stop, field)}"
      }
    }
  </data_table.Table>
  if @table.page_count > 1 { <data_table.Footer table={@table}/> }
}

fn columns_for(is_lead: Bool) -> List<data_table.Column> {
  var columns: List<data_table.Column> = [
    data_table.column("night", "Night"),
    data_table.column("town", "Town", cell_class: "wrap"),
    data_table.column("restaurant", "Restaurant", cell_class: "wrap"),
    data_table.column("my_dinner", "Your dinner", cell_class: "wrap"),
    data_table.column("is_placed", "Order"),
    data_table.column("missing", "Missing"),
  ]
  if is_lead {
    columns.push(data_table.column("total", "Total", numeric: true))
  }

  columns
}

view NightCell(stop: Stop, has_link: Bool) {
  if has_link {
    <a class="row-link" href="/orders/{stop.night}">{locale.date(stop.night)}</a>
  } else {
    {locale.date(stop.night)}
  }
}
