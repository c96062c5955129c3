// The sheet that's open. It's saved in the browser.
import storage
import ../rules/sample

live saved = storage.slot("sheet", sample.squad())

pub live sheet = @saved.value
