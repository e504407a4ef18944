# Reviews
The owner has since ruled on the gaps below. Gaps 1, 2, 4, 8 and 13, and the origins in gap 3, were fixed as far as README.md's "Limits" say. Gap 6 is now a rule, and the others stay.

## 2027-01-07, at e81f58b
**No bug found**, beyond the gaps below, which README.md or NOTES.md already names.

### Tried, on the built server
- The seven cases for `freight_included`, and 20,000 requests of up to 100 lines on 400 generated tariffs, against a fresh model in exact fractions. They mixed marked lines, ties, first and last days, zeros, minimums, exemptions, preferences and surcharges. All 10,533 quotes and 9,467 refusals agreed.
- Odd numbers, dates, codes and ids, the decimal places of 35 currencies, repeated fields, deep nesting, and 40,000 damaged datagrams. None drew a panic, an oversized reply or a second call for padding.
- Tariffs with nulls, misspelled or repeated fields and two forms in one rate, and one that was cut short, doubled, reached by a link or replaced while in use.
- A repeat, a restart, and 3,000 requests from 32 clerks at once.
- A 76 MB tariff, with 60,000 entries, 146,000 exchange rates, 15,000 preferences and 15,000 surcharges. It started in 0.7 s, and a hundred lines took 0.3 to 0.5 s.

### Known gaps, for the owner to decide
Each was seen, and could hurt a user. The quotes are for one line of 10,000 AED, with no freight.

1. **A surcharge on a padded code is missed without warning.** With `69` at 5% and a 23.5% surcharge on `6907` from CN, `6907.22` from CN is quoted 2850.00. If the desk writes the surcharge's code as `6907.00`, it's quoted 500.00, since the tariff's codes are taken as written. Should the server warn of such codes when it starts?
2. **Another origin's preference can let a padded code be guessed.** With that surcharge on `6907`, both `69` and `6900.00` from CN are asked for more digits. Add a preference on `6900` for IN alone, and `6900.00` from CN is quoted 500.00, though tiles owe 2850.00. The tickets ask for this, but SPEC.md says that a short code is never guessed. Should a listing count only if the line meets its conditions?
3. **A mistyped origin or code gets a low quote.** If that surcharge lists GB, `6907.22` is quoted 2850.00 from `GB`, but 500.00 from `UK`. With the sample tariff, whisky is 5000.00 as `2208.30`, but 500.00 as `2280.30`. Should origins be checked against the list of countries, and codes against a list from the desk?
4. **One forged datagram can still start an endless exchange**, despite rule 7. A peer that answered everything with `{"errors":{"customer":"is required","lines":"is required"}}` drew 5,000 replies in 0.12 s, when I stopped it. A peer that echoed the reply, or quoted it in an error, drew just one. Is keeping the port to the desk's clerks enough?
5. **One busy sender shuts the others out, well after it stops.** On the 76 MB tariff, I sent 50 requests of 100 lines a second, for 5 s. Another clerk's one line, sent 3 s after that ended, waited 29 s. The owner has accepted that no sender is limited. Does that cover so long a backlog?
6. **Freight with every line marked gets no quote**, even for 0.01 AED, but `no_line_for_freight`. That's the open question in NOTES.md. It looks like the safe answer, and only needs confirming.

## 2027-01-07, a second review, at 6d992d5
**No bug found.** Gap 7 comes closest. The code hasn't changed since the review above, so I didn't repeat its model or its gaps.

### Tried, on the built server
- Sockets: IPv6, empty datagrams, ones of 65,507 bytes and more, 300 clerks who left before their reply, a second server on the same port, and 70 s of silence. Memory stayed at 2.7 MB through 400,000 requests.
- Every field of a full tariff and a full request, left out, repeated, capitalized or given a wrong kind of value, in 1,120 ways. None was wrongly accepted.
- Byte-order marks, CRLF, UTF-16, Windows-1252, escaped names, a request sent twice in one datagram or inside another, quoted numbers, and the decimal places of every three-letter currency code.
- Writing replies: 2,000 quotes repeated their ids and entries exactly, with every form of charge, Arabic, emoji and control characters. A reply of 65,507 bytes is sent whole, one byte more loses its description, and its `pad_to` is exact.
- Tariffs of up to 291 MB, made of trade agreements with yearly rates.

I didn't try a real network, so large requests and replies have still never been sent in fragments.

### More gaps, for the owner to decide
Each was seen. Unless it says otherwise, a quote is for one line of 10,000 AED on 2027-01-07, with no freight.

7. **On a huge tariff, a valid request never gets a reply.** The tariff had 13,400 entries of 12 digits ending in zeros, and a preference for each of those codes, 20 origins and 7 years: 1,876,000 in all, in 291 MB. A request of 100 lines was stopped after 10 s, all three times that I sent it, and only the server's log said so. Each retry kept another clerk waiting 10 s, and README.md says to retry. With 5 years it took over 9 s or was stopped, and with one year (42 MB) it took 3 s. With all the codes listed in one preference for each origin and year, the 7 years took 0.06 s. I don't count it as a bug, since a desk is unlikely to have so many. Could the real tariff come near that, and should README.md give a limit?
8. **A preference or an exemption that's renewed without ending the old one keeps its old terms.** With `69` at 5%, `india` at 2% from 2020 and `india` at 4% from 2027-01-01, `6910` from IN is quoted 200.00, not 400.00. An exemption `small` whose ceiling falls from 20,000 to 1,000 in the same way still gives 0.00, not 500.00. The same slip in an entry, an exchange rate or a surcharge stops the server from starting. Should it here, if the name, codes and origins are the same?
9. **A five-digit group that's padded with a zero is guessed.** With `84` at 5%, and `8450.11`, `8450.12` and `8450.19` at 20%, `8450` and `8450.00` are asked for more digits, and `8450.1` is a `bad_request`. But `8450.10` is quoted 500.00, though all the goods in that group owe 2000.00. That follows the rule about `00` pairs, but a clerk would expect rule 8 to cover it. A list of the real codes, as in gap 3, would close it.
10. **An entry that the desk forgets to renew falls to the broader rate, with no warning.** With `22` at 5% and `2208` at 50% through 2026-12-31, `2208.30` is quoted 5000.00 on that day and 500.00 now. NOTES.md has this as a rule. Should the quote say that a more detailed entry has lapsed?
11. **A document whose end date is null never expires.** With the sample tariff, `8450.11` from SA is quoted 500.00 with a certificate through 2026-12-31, but 0.00 with `"through":null`. The tariff's exemptions refuse such a null, as it may be a cell left blank by mistake. Should a document's be refused too?
12. **A consignment of over 100 lines has to be split, which can bring it under a value ceiling.** With `84` at 5% and an exemption for consignments up to 1,000, 150 lines of 9 AED are a `bad_request`. Sent as 100 and 50, both are quoted 0.00, though 67.50 is due. The clerk also has to divide the freight by hand. Are such invoices expected?
13. **A request that begins with a byte-order mark gets no reply**, however often it's sent, since it doesn't begin with `{`. Some Windows tools add one unseen, and the tariff may have one. Should a request be allowed one too?
