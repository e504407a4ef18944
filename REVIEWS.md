# Reviews

## 2027-01-07, at e81f58b
**No bug found**, beyond the gaps below, which README.md or NOTES.md already names.

### Tried, on the built server
- The seven cases for `freight_included`, and 20,000 requests of up to 100 lines on 400 generated tariffs, against a fresh model in exact fractions. They mixed marked lines, ties, first and last days, zeros, minimums, exemptions, preferences and surcharges. All 10,533 quotes and 9,467 refusals agreed.
- Odd numbers, dates, codes and ids, the decimal places of 35 currencies, repeated fields, deep nesting, and 40,000 damaged datagrams. None drew a panic, an oversized reply or a second call for padding.
- Tariffs with nulls, misspelled or repeated fields and two forms in one rate, and one that was cut short, doubled, reached by a link or replaced while in use.
- A repeat, a restart, and 3,000 requests from 32 clerks at once.
- A 76 MB tariff, with 60,000 entries, 146,000 exchange rates, 15,000 preferences and 15,000 surcharges. It started in 0.7 s, and a hundred lines took 0.3 to 0.5 s.

### Known gaps, for the owner to decide
Each was seen, and could hurt a user. The quotes are for one line of 10,000 AED, with no freight.

1. **A surcharge on a padded code is missed without warning.** With `69` at 5% and a 23.5% surcharge on `6907` from CN, `6907.22` from CN is quoted 2850.00. If the desk writes the surcharge's code as `6907.00`, it's quoted 500.00, since the tariff's codes are taken as written. Should the server warn of such codes when it starts?
2. **Another origin's preference can let a padded code be guessed.** With that surcharge on `6907`, both `69` and `6900.00` from CN are asked for more digits. Add a preference on `6900` for IN alone, and `6900.00` from CN is quoted 500.00, though tiles owe 2850.00. The tickets ask for this, but SPEC.md says that a short code is never guessed. Should a listing count only if the line meets its conditions?
3. **A mistyped origin or code gets a low quote.** If that surcharge lists GB, `6907.22` is quoted 2850.00 from `GB`, but 500.00 from `UK`. With the sample tariff, whisky is 5000.00 as `2208.30`, but 500.00 as `2280.30`. Should origins be checked against the list of countries, and codes against a list from the desk?
4. **One forged datagram can still start an endless exchange**, despite rule 7. A peer that answered everything with `{"errors":{"customer":"is required","lines":"is required"}}` drew 5,000 replies in 0.12 s, when I stopped it. A peer that echoed the reply, or quoted it in an error, drew just one. Is keeping the port to the desk's clerks enough?
5. **One busy sender shuts the others out, well after it stops.** On the 76 MB tariff, I sent 50 requests of 100 lines a second, for 5 s. Another clerk's one line, sent 3 s after that ended, waited 29 s. The owner has accepted that no sender is limited. Does that cover so long a backlog?
6. **Freight with every line marked gets no quote**, even for 0.01 AED, but `no_line_for_freight`. That's the open question in NOTES.md. It looks like the safe answer, and only needs confirming.
