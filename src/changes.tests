// A placed order's changes, by calls to the server. changes_page.tests goes through the page.
import tasks
import server/scenarios { kill, start, wait }
import ./fixtures {
  changes_read_by, chili_convoy, choice, edition, is_waiting, mark, marking, placed_in_salina,
  play_evening, set_placed, ticket_read_by, total_read_by,
}
import ./orders

with scenarios

test "one person's change never offsets another's, and undoing the marks leaves none" {
  play_evening(() => {
    (it, _) = chili_convoy()
    mark(it.dana, it.salina, "Hot dog", :sold_out)
    it.dana.send(choice(it.dana, it.salina))
    set_placed(it.dana, true)
    expect total_read_by(it.dana) == 35.75 and changes_read_by(it.dana).is_empty()

    mark(it.dana, it.salina, "Hot dog", :back)
    mark(it.dana, it.salina, "Bean chili", :sold_out)
    expect changes_read_by(it.dana) == [
      "cancel Bean chili: Ann, Bo, Cy", "cancel Grilled cheese: Dana",
      "add Grilled cheese: Ann", "add Hot dog: Dana", "add Ribeye: Bo",
    ]
    added = ticket_read_by(it.dana).changes.to_add
    expect added[0].eaters[0].note == "Peanut allergy"

    mark(it.dana, it.salina, "Hot dog", :sold_out)
    mark(it.dana, it.salina, "Bean chili", :back)
    expect changes_read_by(it.dana).is_empty() and not is_waiting(it.ann)
  })
}

test "changes are from what the kitchen was last told, and only their owners hear of them" {
  play_evening(() => {
    (it, cy) = placed_in_salina()
    mark(it.dana, it.salina, "Bean chili", :sold_out)
    mark(it.dana, it.salina, "Ribeye", :sold_out)
    kill()
    start([])
    expect changes_read_by(it.dana) == ["cancel Bean chili: Ann, Bo, Cy", "add Grilled cheese: Ann"]
    expect [copy it.ann, cy, copy it.dana].map(is_waiting) == [true, true, false]

    set_placed(it.dana, true)
    expect changes_read_by(it.dana).is_empty() and not is_waiting(it.ann)
    mark(it.dana, it.salina, "Ribeye", :back)
    expect changes_read_by(it.dana) == ["add Ribeye: Bo"]
  })
}

test "an order that has been canceled has no changes, until it's placed again" {
  play_evening(() => {
    (it, _) = placed_in_salina()
    mark(it.dana, it.salina, "Bean chili", :sold_out)
    set_placed(it.dana, false)
    expect changes_read_by(it.dana).is_empty() and not is_waiting(it.ann)
    mark(it.dana, it.salina, "Hot dog", :sold_out)
    expect changes_read_by(it.dana).is_empty()

    set_placed(it.dana, true)
    mark(it.dana, it.salina, "Hot dog", :back)
    expect changes_read_by(it.dana) == ["cancel Grilled cheese: Dana", "add Hot dog: Dana"]
  })
}

test "if phoning the changes races a mark, the mark's changes are still waiting" {
  play_evening(() => {
    (it, _) = placed_in_salina()
    mark(it.dana, it.salina, "Hot dog", :sold_out)
    racing = [
      Server.orders.set_placed(edition(it.dana), true),
      marking(it.dana, it.salina, "Grilled cheese", :sold_out),
    ]
    simulate(only: [], () => {
      accepted = tasks.map_index(2, i => it.dana.post_call(racing[i]).status() == 200)
      told = if accepted[0] { "Grilled cheese" } else { "Hot dog" }
      expect accepted[1]
        and changes_read_by(it.dana) == ["cancel {told}: Dana", "add Bean chili: Dana"]
    })
  })
}

test "a mark that's sent again is made whole, even if the server crashes or its disk fails" {
  play_evening(() => {
    (it, _) = placed_in_salina()
    same_call = it.dana.with_header("idempotency-key", "k")
    no_hot_dog = marking(it.dana, it.salina, "Hot dog", :sold_out)
    _ = simulate(() => same_call.post_call(no_hot_dog))
    same_call.send(no_hot_dog)
    expect changes_read_by(it.dana) == ["cancel Hot dog: Dana", "add Grilled cheese: Dana"]
  })
}

test "once the night is over, nothing is marked or phoned" {
  play_evening(() => {
    (it, _) = placed_in_salina()
    mark(it.dana, it.salina, "Bean chili", :sold_out)
    (back, seen) = (marking(it.dana, it.salina, "Bean chili", :back), edition(it.dana))
    wait(10h)
    expect it.dana.send(back) fails e and e.message == "That town isn't on tonight's list."
    expect it.dana.send(Server.orders.set_placed(seen, true)) fails e
      and e.message == "That night is over."
  })
}
