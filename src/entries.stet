// The tariff's entries, and how one is chosen for a code.
import json { Json }
import time { Date }
import ./charge { Charge }
import ./code { Code }
import ./period { Period }

pub data Entry is Json { code: Code, description: Text?, from: Date, through: Date?, rate: Charge }

pub fn Entry.period(self) -> Period { Period { from: @from, through: @through } }

// Returns the entry with the longest code, of those in force that cover `code`.
pub fn most_specific(entries: [Entry], code: Code, date: Date) -> Entry? {
  entries
    .filter(entry => entry.code.covers(code) and entry.period().has(date))
    .max_by(entry => entry.code.digits.size)
}
