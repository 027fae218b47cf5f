// The project that's open, and all that follows from it. It's saved in the browser at each change.
import storage
import ./rules/audit
import ./rules/price_list { PriceList }
import ./rules/sample

live store = storage.slot("project", sample.project())

pub live project = @store.value
pub live tower = @project.tower
pub live rules = @project.rules
pub live ranking = @project.ranking
pub live prices = PriceList(@rules, @tower)
pub live flags = audit.flags(@rules, @ranking, @prices)
