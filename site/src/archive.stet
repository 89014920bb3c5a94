// The register, as it's saved in this browser.
import storage
import ./sample

live store = storage.slot("register", sample.archive(), area: :unsent, shows_notice: false)

pub live records = @store.value.records
pub live has_save_failed = @store.has_failed
pub live is_unreadable = @store.is_unreadable
