// What the kitchen has yet to hear about a placed order.
import ../../src/changes { Change }
import ../../src/ticket { Ticket }
import ./order_lines { CopyButton, SlipLine, line_text, night_is_over, one_line }

pub const never_phoned = "This order's changes were never marked as phoned."

pub view OrderChanges(order: Ticket, on.phoned) {
  <section class="card changes">
    if order.is_tonight {
      <h2>"Changes to phone in"</h2>
    } else {
      <h2>"Changes"</h2>
      <p class="alert danger">{never_phoned}</p>
    }
    <ChangeList title="Cancel" changes={order.changes.to_cancel}/>
    <ChangeList title="Add" changes={order.changes.to_add}/>
    <div class="row screen-only">
      if order.is_tonight {
        <button class="primary" on.click={await on.phoned()}>"I've phoned the changes"</button>
      }
      <CopyButton
        label="Copy the changes"
        text={as_text(order)}
        done="The changes have been copied."
      />
    </div>
  </section>
}

view ChangeList(title: Str, changes: List<Change>) {
  if changes.is_empty() { return }
  <div>
    <h3>{title}</h3>
    <ul aria-label={title}>
      for it in changes { <SlipLine dish={it.dish} eaters={it.eaters}/> }
    </ul>
  </div>
}

fn as_text(order: Ticket) -> Text {
  var lines: List<Text> = [
    one_line("Changes to the order for {order.live_town.restaurant}, {order.live_town.town}"),
  ]
  if not order.is_tonight { lines += [Text(night_is_over), Text(never_phoned)] }
  for it in order.changes.to_cancel { lines.push("Cancel {line_text(it.dish, it.eaters)}") }
  for it in order.changes.to_add { lines.push("Add {line_text(it.dish, it.eaters)}") }
  lines.join("\n")
}
