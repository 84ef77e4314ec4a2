// The plan, which is saved in the browser.
import storage
import ./rules/example { example_plan }

live store = storage.slot("plan", example_plan())

pub live plan = @store.value
