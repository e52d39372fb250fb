// A table of what each person would get in each town.
import extra/data_table
import ../../share/meals { Meal }
import ../../src/planning { Board, Traveler }
import ./parts { MealText }

pub view MealGrid(board: Board) {
  // A few towns share the width, and more than that scroll sideways.
  live town_width: data_table.Width? = if board.towns.size > 4 { 180 } else { none }
  live town_columns = board.towns.map(
    plan => data_table.column(
      plan.town.id,
      plan.town.listing.town,
      width: @town_width,
      cell_class: "wrap",
      has_data: false,
    )
  )
  live columns = [data_table.column("name", "Crew", width: 220, cell_class: "wrap")] + @town_columns
  live table = data_table.table(
    board.travelers,
    person => copy person.id,
    @columns,
    default_sort: "name",
    is_paged: false,
  )

  <data_table.Table
    table={@table}
    label="Who gets what"
    class="meal-grid pin-first"
    empty="Nobody is on the road."
  >
    view cell(person, field) {
      if field == "name" {
        <PersonCell person={person}/>
      } else if meal_in(board, field, person.id) is some(meal) {
        <MealText meal={meal}/>
      } else {
        <span class="meal missing">"Not in the order"</span>
      }
    }
  </data_table.Table>
}

fn meal_in(board: Board, town_id: Str, person_id: Str) -> Meal? {
  plan = try board.towns.first_where(it => it.town.id == town_id)
  plan.servings.first_where(serving => serving.person_id == person_id)?.meal
}

view PersonCell(person: Traveler) {
  <div class="traveler">
    <strong>{person.name}</strong>
    <small>
      if person.fallback.is_empty() { "No fallback" } else { "Fallback: {person.fallback}" }
    </small>
    if not person.note.is_blank() { <small>"Note: {person.note}"</small> }
  </div>
}
