// Starting a new week's plan, and getting plans and seat lists in and out.
import browser
import json
import text_search
import widgets/toasts
import ../rules/earlier { Arrival }
import ../rules/plan { Plan }
import ../rules/reading { read_plan }
import ../rules/seat_list { seat_list }
import ./arena
import ./editing
import ./results
import ./selection

// The largest plan takes about 20 KB, so this only stops a video from being read into memory.
const largest_file = 1_000_000

pub fn start_from(plan: Plan, arrival: Arrival = :opened) {
  if not editing.replace_plan(plan, arrival) { return }
  selection.start_over()
  toasts.show("Opened {plan.name}. Undo goes back to the plan before.")
}

pub action open(file: File) {
  restart if running

  text = if Files.size(file) <= largest_file { await Files.read_text(file) } else { none }
  match read_plan(text else "") {
    some(plan) => start_from(plan)
    none => toasts.show("{Files.name(file)} isn't a plan that this page can open.", kind: :error)
  }
}

pub fn download_plan() {
  Files.download(File([json.pretty(json.encode(arena.plan))], "{file_stem(arena.plan.name)}.json"))
}

pub fn download_seat_list() {
  Files.download(
    File([seat_list(arena.plan, results.survey)], "{file_stem(arena.plan.name)}-seats.csv")
  )
}

fn file_stem(name: Str) -> Text {
  var plain = ""
  for byte in text_search.fold(name).bytes {
    plain.push(if byte is 'a'..='z' | '0'..='9' { byte } else { ' ' })
  }

  if plain.is_blank() { "arena" } else { plain.words().list().join("-") }
}

expect file_stem("Week 3: São Paulo!") == "week-3-sao-paulo" and file_stem("東京") == "arena"
