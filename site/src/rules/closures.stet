// The gangways that something is built in.
import ./item { Item, ItemId, Stand }
import ./plan { Plan }
import ./plots { Plots, is_in_room }
import ./seating { gangway_room }

// A gangway that's shut, and all that shuts it.
pub data Closure { stand: ItemId, gangway: Int, by: List<ItemId> }

// Whether the item is a stand with this gangway, and the other is in its room in any row.
pub spec fn shuts(other: Item, item: Item, gangway: Int) -> Bool {
  item.shape is :stand(stand) and 1 <= gangway <= stand.gangways and any row in 1..=stand.rows {
    is_in_room(other, gangway_room(stand, item.frame(), gangway, row), item.id)
  }
}

pub spec fn is_open(gangway: Int, item: Item, plan: Plan) -> Bool {
  every other in plan.items { not shuts(other, item, gangway) }
}

pub fn shutters_of(item: Item, stand: Stand, gangway: Int, plots: Plots) -> List<ItemId> {
  proved require item.shape == :stand(stand) and 1 <= gangway <= stand.gangways
  claim every id: ItemId {
    result.has(id)
      == any other in plots.plan.items { other.id == id and shuts(other, item, gangway) }
  }

  claim result.is_empty() == is_open(gangway, item, plots.plan)

  frame = item.frame()
  rooms = List.filled_by(stand.rows, at => gangway_room(stand, frame, gangway, at + 1))
  plots.intruders_in(rooms, item.id)
}

spec fn is_listed_if_shut(item: Item, gangway: Int, closures: [Closure], plan: Plan) -> Bool {
  is_open(gangway, item, plan)
    or any closure in closures { closure.stand == item.id and closure.gangway == gangway }
}

pub fn closures_of(plan: Plan) -> List<Closure> {
  // Each is really shut, and names just what shuts it.
  claim every closure in result {
    not closure.by.is_empty() and any item in plan.items {
      item.id == closure.stand and every id: ItemId {
        closure.by.has(id)
          == any other in plan.items { other.id == id and shuts(other, item, closure.gangway) }
      }
    }
  }

  // No shut gangway goes without a warning.
  claim every item in plan.items {
    every gangway: Int { is_listed_if_shut(item, gangway, result, plan) }
  }

  plots = Plots(plan)
  var closures = List<Closure>()
  for at, item in plan.items {
    :stand(stand) = item.shape else continue
    for gangway in 1..=stand.gangways {
      invariant every done in plan.items[..at] {
        every other: Int { is_listed_if_shut(done, other, closures, plan) }
      }

      invariant every done in 1..gangway { is_listed_if_shut(item, done, closures, plan) }

      by = shutters_of(item, stand, gangway, plots)
      if not by.is_empty() { closures.push(Closure { stand: item.id, gangway, by }) }
    }
  }

  closures
}
