# Notes

## Rules that must always hold
1. The lines' shares of freight and of insurance add up to what I was billed, and their duties add up to the total that I'm quoted, to the fils.
2. My goods are charged by the most specific entry in force on my date, though a preference may replace its rate, and never less than its minimum unless they're exempt.
3. A short code is never guessed. If more digits could change my duty, through an entry, an exemption, a preference or a surcharge, I'm asked for them.
4. Zeros at the end of a code count as real digits only if some entry has that code. Adding them never gets me a quote that I'd otherwise be refused, unless the tariff lists the code with those zeros. If I'm quoted, taking them off hasn't changed my duty or my entry.
5. I get an exemption only if all of its conditions are met on my date, and then I do get it.
6. A preference never raises my duty, and I get the best one whose conditions are all met on my date.
7. On any day, my goods come under at most one preference of a given name, and at most one exemption of a given name.
8. Every surcharge on my goods is charged exactly once, whatever exemption or preference I have.
9. My money is converted at the rate for my date. If there's no such rate, I get no quote.
10. If I mark a line as `freight_included`, I'm never quoted more freight on it, and no line's share of the insurance changes.
11. I'm never quoted for an origin that isn't on the list of 250, or from a tariff that has one.
12. Nobody can use the server to flood someone else.
13. If I pad a datagram as I'm asked to, I'm not asked again.

## Other rules
### Numbers
- An amount can't have more decimal places than its currency, or more than three, not counting zeros at the end. So `1.500` euros is one and a half. A weight or a count may have three, a percentage or a price per kg or unit four, and an exchange rate nine.
- A weight and a count are more than zero, and a line weighs at most a billion kg.
- Each conversion and each charge on a line is rounded by itself to the nearest fils, with a half going up. Duties are compared after that, and after the minimum is applied.
- Freight and insurance are converted once, before they're shared.
- Units aren't converted, so a count of cartons doesn't serve for a rate per stick.

### Codes
- When a detailed entry has lapsed, a broader one takes over, so a temporary rate can end by itself.
- A short code with no entry of its own isn't quoted, even if the longer codes under it all have one rate, since the tariff may list just some of those goods. The clerk is asked for more digits.
- When more digits could bring an exemption, a preference or a surcharge, they're asked for even if the duty would come out the same.

### Exemptions and preferences
- An exempt line still needs an entry and a code that settles it, but a quantity only for a surcharge.
- The clerk's word is taken for which country goods come from, and for documents. A document with no dates is valid on any day.
- One preference or exemption may repeat a code or an origin, or list a code under another of its own. A preference and an exemption may share a name.
- An entry's null `minimum` means that it has none. On an entry, an exchange rate or a document, a null `through` means no end.

### Which problem is given
- A problem with an amount or a currency is reported alone, before any code is looked up, and `no_line_for_freight` is the last of those. After that, every line with a problem is reported, with one problem each: first one with its entry, then with an exemption, then with the longer codes of preferences and surcharges, then with a charge.
- Charges are taken in this order: the entry's rate, its minimum, the preferences that are met, then the surcharges that apply, each list in the tariff's order. Any of them can give `needs_quantity` or `too_large`, even a preference that wouldn't have been used. Last, a line's whole duty can be `too_large`.
- A tariff with several faults is refused for just one of them, which may be any.
