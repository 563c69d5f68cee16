// The plans that were replaced, which the browser keeps.
import storage
import ../rules/plan { Plan }

const key = "earlier-plans"

live store = storage.slot(key, List<Plan>(), shows_notice: false)

pub live all = @store.value

pub fn read_again() { @store.read_again() }

// Stores this list, and then calls `finish`, which says whether it may stand. Returns false, with
// the list as it was, if it couldn't be stored or may not stand.
pub fn save(after: List<Plan>, finish: fn() -> Bool) -> Bool {
  (before, text) = (copy @all, Storage.get(:local, key))
  if after == before { return finish() }
  @store.set(after)
  if @store.has_failed {
    // A slot goes on showing a value that it couldn't save.
    @store.set(before)
    return false
  }

  if finish() { return true }

  // The very same text is sure to fit again, though old plans grow when they're written afresh.
  _ = Storage.set(:local, key, text)
  @store.read_again()
  false
}
