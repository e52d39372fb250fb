// What the kitchen has yet to hear about a placed order.
import ../../src/eaters { Eater }
import ../../src/ticket { Line, Ticket }
import ./order_lines { CopyButton, SlipLine, line_text, night_is_over, one_line }

pub const never_phoned = "This order's changes were never marked as phoned."

pub view OrderChanges(order: Ticket, on.phoned) {
  <section class="card changes">
    if order.is_tonight {
      <h2>"Changes to phone in"</h2>
    } else {
      <h2>"Changes"</h2>
      <p class="alert danger">{never_phoned}</p>
    }
    <ChangeList title="Cancel" lines={lines_to_cancel(order)}/>
    <ChangeList title="Add" lines={order.changes.to_add}/>
    <div class="row screen-only">
      if order.is_tonight {
        <button class="primary" on.click={await on.phoned()}>"I've phoned the changes"</button>
      }
      <CopyButton
        label="Copy the changes"
        text={as_text(order)}
        done="The changes have been copied."
      />
    </div>
  </section>
}

view ChangeList(title: Str, lines: List<Line>) {
  if lines.is_empty() { return }
  <div>
    <h3>{title}</h3>
    <ul aria-label={title}>
      for line in lines { <SlipLine line={line}/> }
    </ul>
  </div>
}

// A note tells the kitchen which meal to cancel, but nobody needs warning about one that's
// canceled.
fn lines_to_cancel(order: Ticket) -> List<Line> {
  order.changes.to_cancel.map(line => Line {
    ..line,
    eaters: line.eaters.map(it => Eater { ..it, lost_labels: [] }),
  })
}

fn as_text(order: Ticket) -> Text {
  var lines: List<Text> = [
    one_line("Changes to the order for {order.live_town.restaurant}, {order.live_town.town}"),
  ]
  if not order.is_tonight { lines += [Text(night_is_over), Text(never_phoned)] }
  for line in lines_to_cancel(order) { lines.push("Cancel {line_text(line)}") }
  for line in order.changes.to_add { lines.push("Add {line_text(line)}") }
  lines.join("\n")
}
