// The register that this browser keeps.
import storage
import ./register/sample { sample_register }

live saved = storage.slot("register", sample_register(), area: :unsent)

pub live register = @saved.value
pub live coverage = @register.coverage()
pub live records = @register.records
