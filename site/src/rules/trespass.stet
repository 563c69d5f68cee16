// What stands where the players need empty sand.
import ./ground { playing_area }
import ./item { Item }
import ./plan { Plan }
import ./rooms { bulk_of }

// The stands, boards and towers whose outlines reach into the free zone or the court.
pub fn trespassers(plan: Plan) -> List<Item> {
  plan.items.filter(item => item.shape is not :chair(_) and bulk_of(item).overlaps(playing_area))
}
