// A table of what each person would get in each town.
import extra/data_table
import ../../src/planning { Board, TownPlan, Traveler }
import ./parts { LabelWarning, MealText }

pub view MealGrid(board: Board) {
  // A few towns share the width, and more than that scroll sideways.
  live town_width: data_table.Width? = if board.towns.size > 4 { 180 } else { none }
  live town_columns = board.towns.map(
    plan => data_table.column(
      plan.town.id,
      plan.town.listing.town,
      width: @town_width,
      cell_class: "wrap",
      has_data: false,
    )
  )
  live columns = [data_table.column("name", "Crew", width: 220, cell_class: "wrap")] + @town_columns
  live table = data_table.table(
    board.travelers,
    person => copy person.id,
    @columns,
    default_sort: "name",
    is_paged: false,
  )

  <data_table.Table
    table={@table}
    label="Who gets what"
    class="meal-grid pin-first"
    empty="Nobody is on the road."
  >
    view cell(person, field) {
      if field == "name" {
        <PersonCell person={person}/>
      } else if board.towns.first_where(it => it.town.id == field) is some(plan) {
        <MealCell plan={plan} person={person}/>
      }
    }
  </data_table.Table>
}

view MealCell(plan: TownPlan, person: Traveler) {
  live warning = plan.warnings.first_where(it => it.serving.person_id == person.id)
  live lost_labels = @warning?.lost_labels else []

  if plan.servings.first_where(it => it.person_id == person.id) is some(serving) {
    <MealText meal={serving.meal} lost_labels={@lost_labels}/>
    <LabelWarning subject="{person.name}'s pick" lost_labels={@lost_labels}/>
  } else {
    <span class="meal missing">"Not in the order"</span>
  }
}

view PersonCell(person: Traveler) {
  <div class="traveler">
    <strong>{person.name}</strong>
    <small>
      if person.fallback.is_empty() { "No fallback" } else { "Fallback: {person.fallback}" }
    </small>
    if not person.note.is_blank() { <small>"Note: {person.note}"</small> }
  </div>
}
