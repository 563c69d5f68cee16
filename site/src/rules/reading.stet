// Reads a plan from a file or from the browser's storage, where its items may share names.
import json { Json }
import ./item { Item, Name, max_items, max_name_size }
import ./plan { Plan }

// A plan as it was written. Everything but its items is left for Plan to read and check.
data Written { items: List<Item>, rest: json.Unknown } where items.size <= max_items
Written is Json

pub fn read_plan(text: Str) -> Plan? {
  written = try json.try_decode<Written>(text)
  json.try_decode<Plan>(json.encode(Written { ..written, items: named_apart(written.items) }))
}

// The first item of each name keeps it, and the later ones are numbered.
pub fn named_apart(items: [Item]) -> List<Item> {
  claim result.size == items.size
  claim every at, item in items { result[at] == Item { ..item, name: result[at].name } }
  claim every later in 0..result.size {
    every earlier in 0..later { result[earlier].name != result[later].name }
  }

  claim every at, item in items {
    (result[at].name != item.name) == items[..at].any(earlier => earlier.name == item.name)
  }

  var named = List<Item>()
  for at, item in items {
    is_repeat = has_name(items[..at], item.name)
    name = if is_repeat { numbered(item.name, named, items) } else { item.name }
    named.push(Item { ..item, name })
  }

  named
}

// The name with the lowest number that neither list has.
fn numbered(name: Str, named: [Item], items: [Item]) -> Name {
  claim not has_name(named, result) and not has_name(items, result)

  var number = 2
  loop {
    ending = " {number}"
    candidate = "{name.first_bytes(max_name_size - ending.size)}{ending}"
    if not has_name(named, candidate) and not has_name(items, candidate) { return candidate }
    number += 1
  }
}

fn has_name(items: [Item], name: Str) -> Bool { items.any(item => item.name == name) }
