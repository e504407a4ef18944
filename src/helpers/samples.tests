// Makes the program's own values from text.
import time { Date }
import ../code { Code }
import ../money { Currency, Figure, Money }

pub fn code(text: Str) -> Code { Code.read(text) else panic("that isn't a code") }

pub fn day(text: Str) -> Date { Date.read(text) else panic("that isn't a date") }

pub fn cash(amount: Figure, currency: Currency = "AED") -> Money { Money { amount, currency } }
