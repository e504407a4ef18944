// Helpers that the other tests share.
import time { Date }
import ./code { Code }

pub fn code(text: Str) -> Code { Code.read(text) else panic("that isn't a code") }

pub fn day(text: Str) -> Date { Date.read(text) else panic("that isn't a date") }
