// Reads what it can from a journal whose text is damaged.
import json
import ./journal { Journal }

pub fn salvage(text: Str) -> Journal { json.try_decode<Journal>(text) else Journal() }
