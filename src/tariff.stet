// The file that the desk supplies.
import json { Json }
import ./entries { Entry }

pub data Tariff is Json { entries: List<Entry> }

// A misspelled field is refused, since skipping it could drop an end date or a condition.
pub fn parse(source: [u8]) -> Tariff { json.decode_strict<Tariff>(source) }
