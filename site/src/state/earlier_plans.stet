// The plans that were replaced, which the browser keeps.
import storage
import ../rules/plan { Plan }

const key = "earlier-plans"

live store = storage.slot(key, List<Plan>(), shows_notice: false)

pub live all = @store.value

pub fn read_again() { @store.read_again() }

// Returns false, with the list as it was, if this one couldn't be stored.
pub fn save(after: List<Plan>) -> Bool {
  before = copy @all
  if after == before { return true }
  @store.set(after)
  if not @store.has_failed { return true }

  // A slot goes on showing a value that it couldn't save.
  @store.set(before)
  false
}

// The list just as it's stored, to restore after a save. The very same text is sure to fit again,
// though old plans grow when they're written afresh.
pub fn backup() -> Text? { Storage.get(:local, key) }

pub fn restore(text: Text?) {
  _ = Storage.set(:local, key, text)
  @store.read_again()
}
