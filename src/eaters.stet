// The people who are listed beside a dish, in an order or in its changes.
import time { Date }
import ../share/meals { Serving }
import ../share/menu { Label }
import ./access { Viewer }
import ./state { State, are_lost_labels }

pub data Eater { key id: Text, name: Text, is_fallback: Bool, note: Text, lost_labels: List<Label> }

// Where one order's kitchen notes and label warnings are looked up, and which of them are shown.
pub data Remarks {
  db: read State,
  lead: Viewer,
  night: Date,
  town_id: Text,
  shows_notes: Bool,
  shows_warnings: Bool,
}

// They're sorted by name.
pub fn eaters_for(servings: [Serving], remarks: Remarks) -> List<Eater> {
  proved require remarks.lead.is_lead

  claim are_eaters_for(result, servings, remarks)

  Remarks { db, lead, night, town_id, shows_notes, shows_warnings } = remarks
  eaters = servings.map(serving => Eater {
    id: serving.person_id,
    name: serving.name,
    is_fallback: serving.meal is :fallback(_),
    note: if shows_notes { access.kitchen_note(db, lead, serving.person_id).trim() } else { "" },
    lost_labels: if shows_warnings {
      access.lost_labels(db, lead, night, town_id, serving.person_id, serving.meal)
    } else {
      []
    },
  })

  eaters.sorted_by(eater => eater.name[..])
}

// ## What the claims mean

pub spec fn are_eaters_for(eaters: [Eater], servings: [Serving], remarks: Remarks) -> Bool {
  are_same_people(eaters, servings)
    and have_own_notes(eaters, remarks)
    and have_own_warnings(eaters, servings, remarks)
}

pub spec fn are_same_people(eaters: [Eater], servings: [Serving]) -> Bool {
  eaters.size == servings.size
    and is_permutation(
      eaters.map(it => (it.id, it.name, it.is_fallback)),
      servings.map(it => (it.person_id, it.name, it.meal is :fallback(_))),
    )
}

spec fn have_own_notes(eaters: [Eater], remarks: Remarks) -> Bool {
  every eater in eaters {
    if remarks.shows_notes {
      eater.note == access.kitchen_note(remarks.db, remarks.lead, eater.id).trim()
    } else {
      eater.note == ""
    }
  }
}

// Each eater has just the lost labels of their own serving, and each serving has such an eater.
spec fn have_own_warnings(eaters: [Eater], servings: [Serving], remarks: Remarks) -> Bool {
  if not remarks.shows_warnings {
    return every eater in eaters { eater.lost_labels.is_empty() }
  }

  none_extra = every eater in eaters {
    any serving in servings { eater.warns_of(serving, remarks) }
  }

  none_left_out = every serving in servings {
    any eater in eaters { eater.warns_of(serving, remarks) }
  }

  none_extra and none_left_out
}

pub spec fn Eater.warns_of(self, serving: Serving, remarks: Remarks) -> Bool {
  pick = remarks.db.picks.row((remarks.night, remarks.town_id, @id))
  @id == serving.person_id and are_lost_labels(@lost_labels, pick, serving.meal)
}
