import server/scenarios { TestClient, wait }
import ./account { signed_in }
import ./fixtures { convoy, limon_listing, meals_of, pick, play_evening, set_fallback, set_note }
import ./people { id_of }
import ./picks
import ./towns

with scenarios

// Who would go unfed in each town.
fn unfed_by_town(member: TestClient) -> List<List<Text>> {
  member.send(Server.picks.mine()).towns.map(mine => copy mine.town.unfed)
}

test "a fallback fills in wherever someone has no pick and the menu has a match" {
  play_evening(() => {
    it = convoy()
    set_fallback(it.ann, [:vegetarian])
    set_fallback(it.bo, [])
    it.bo.send(pick(it.salina, "Ribeye"))
    expect meals_of(it.ann) == ["Grilled cheese", "missing"]
    expect meals_of(it.bo) == ["Ribeye", "Pulled pork"]
    expect unfed_by_town(it.bo) == [["Dana"], ["Ann", "Dana"]]
  })
}

test "a fallback lasts to the next night, and a pick doesn't" {
  play_evening(() => {
    it = convoy()
    set_fallback(it.bo, [])
    it.bo.send(pick(it.limon, "Brisket"))
    wait(20h)
    _ = it.dana.send(Server.towns.add(limon_listing()))
    expect meals_of(it.bo) == ["Pulled pork"]
  })
}

test "someone who is off the road isn't unfed, whether they or a lead said so" {
  play_evening(() => {
    it = convoy()
    it.ann.send(Server.crew.set_on_road(false))
    it.dana.send(Server.people.set_on_road(id_of(it.dana, "Bo"), false))
    expect unfed_by_town(it.dana)[0] == ["Dana"]

    it.bo.send(Server.crew.set_on_road(true))
    expect unfed_by_town(it.dana)[0] == ["Bo", "Dana"]
    expect it.ann.send(Server.people.set_on_road(id_of(it.dana, "Bo"), false)) fails e
      and e.kind is :forbidden
  })
}

test "preferences aren't overwritten from a device that's behind" {
  play_evening(() => {
    it = convoy()
    was = it.ann.send(Server.picks.mine()).preferences
    set_note(it.ann, "Peanut allergy")
    stale = Edit.of(was, Preferences { ..was, fallback: Fallback {} })
    expect it.ann.send(Server.crew.set_preferences(stale)) fails e and e.code == "changed_elsewhere"
    expect it.ann.send(Server.picks.mine()).preferences.note == "Peanut allergy"
  })
}

test "disabling someone by mistake doesn't erase their allergy" {
  play_evening(() => {
    it = convoy()
    set_note(it.ann, "Peanut allergy")
    for is_disabled in [true, false] {
      it.dana.send(Server.people.set_disabled(id_of(it.dana, "Ann"), is_disabled))
    }

    expect signed_in("Ann").send(Server.picks.mine()).preferences.note == "Peanut allergy"
  })
}
