# Notes

## Open questions
None.

## Rules that must always hold
1. The lines' shares of freight and of insurance add up to what I was billed, to the fils.
2. The lines' duties add up to the total that I'm quoted, to the fils.
3. My goods are charged by the most specific entry in force on my date, though a preference may replace its rate, and never less than its minimum unless they're exempt.
4. A short code is never guessed. If more digits could change my duty, I'm asked for them.
5. I get an exemption only if all of its conditions are met on my date, and then I do get it.
6. My money is converted at the rate for my date. If there's no such rate, I get no quote.
7. Nobody can use the server to flood someone else.
8. Adding zeros to a short code never gets me a quote that I'd otherwise be refused, unless the tariff lists the code with those zeros.
9. If I'm quoted, taking the zeros off my code hasn't changed my duty or my entry.
10. If I pad a datagram as I'm asked to, I'm not asked again.
11. A preference never raises my duty, and I get the best one whose conditions are all met on my date.
12. Every surcharge on my goods is charged exactly once, whatever exemption or preference I have.
13. If more digits could bring my goods under a preference or a surcharge that would change my duty, I'm asked for them.
14. If a line's price includes its freight, I'm never quoted more freight on that line.
15. Marking a line as `freight_included` changes no line's share of the insurance.
16. On any day, my goods come under at most one preference of a given name, and at most one exemption of a given name.
17. I'm never quoted for an origin that isn't on the list of 250, or from a tariff that has one.
18. Zeros count as real digits of a code only if some entry has that code.

## Other rules
- A code that the tariff doesn't list is quoted under a broader entry, since the server has no list of the codes that exist. Zeros at its end are taken off first, as README.md says.
- A short code with no entry of its own isn't quoted, even if the longer codes under it all have one rate, since the tariff may list just some of those goods. The clerk is asked for more digits.
- When a detailed entry has lapsed, a broader one takes over, so a temporary rate can end by itself.
- Duty is rounded on each line, to the nearest fils, with a half going up. Each surcharge is rounded by itself in the same way.
- Duties are compared after rounding, and after the minimum is applied. In a tie the ordinary duty wins, and then the earliest preference in the tariff. An exempt line ignores preferences.
- Surcharges are added after the minimum is applied, and don't count towards it. No two with one name may be in force on one day, even for different goods or origins.
- An exemption waives the minimum charge too, but no surcharge. Its value ceiling, like a preference's, is for the consignment, with freight and insurance, so that splitting goods over more lines gains nothing.
- Freight is shared over the lines whose price doesn't include it, by weight, unless the request asks for value. Insurance is always shared over every line, by value.
- If every line has `freight_included` but there's still freight to share, the request is `not_quoted` with `no_line_for_freight`, since any quote would break rule 1 or rule 14. If its freight comes to 0.00 dirhams, it's quoted.
- Each share is rounded down, and the spare fils go to the lines that lost the most by that. In a tie, the earlier line gets one.
- A conversion is rounded to the nearest fils, with a half going up. Freight and insurance are converted once, before they're shared.
- An amount can't have more decimal places than its currency, or more than three, not counting zeros at the end. So `1.500` euros is one and a half. A weight or a count may have three, a percentage or a price per kg or unit four, and an exchange rate nine.
- An entry's null `minimum` means that it has none. On an entry, an exchange rate or a document, a null `through` means no end. Any null in an exemption, a preference or a surcharge is refused, even for `through`, since a cell that was left blank by mistake would make it apply too widely.
- A weight and a count are more than zero, and a line weighs at most a billion kg. The same weight is used for freight and for duty.
- A line has one `quantity`, so the desk has to use one unit for the same goods. If a line's entry, a preference that it meets or a surcharge on it charge by different units, it gets `needs_quantity` whichever it gives.
- Units aren't converted, so a count of cartons doesn't serve for a rate per stick.
- A problem with an amount or a currency is reported alone, before any code is looked up, and `no_line_for_freight` is the last of those. After that, every line with a problem is reported, with one problem each: first one with its entry, then with an exemption, then with the longer codes of preferences and surcharges, then with a charge.
- Charges are taken in this order: the entry's rate, its minimum, the preferences that are met, then the surcharges that apply, each list in the tariff's order. Any of them can give `needs_quantity` or `too_large`, even a preference that wouldn't have been used. Last, a line's whole duty can be `too_large`.
- An exempt line still needs an entry and a code that settles it, but a quantity only for a surcharge. If several exemptions apply, the first in the tariff is named.
- More digits are asked for when only some of a code's goods would be exempt, even if their rate is zero. They're also asked for when a preference or a surcharge covers only some of them and its other conditions are met, even if the duty would come out the same.
- A code that's listed by a preference or a surcharge in force stops zeros coming off, whatever its other conditions.
- One preference or exemption may repeat a code or an origin, or list a code under another of its own. A preference and an exemption may share a name.
- A tariff with several faults is refused for just one of them, which may be any.
- The clerk's word is taken for which country goods come from, and for documents. A document with no dates is valid on any day.
- If a quote wouldn't fit in a datagram, the entries' descriptions are left out of it. If it still wouldn't, it's `not_quoted` with the one problem `too_long`.
