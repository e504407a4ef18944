# Notes

## Open questions
SPEC.md is a brief, so these were decided without the desk. Each is worth confirming.

- **Should a short code be quoted when only longer codes are listed, all at one rate?** It isn't. The tariff may list just some of those goods, so the clerk is asked for more digits. A desk that wants such a code quoted can give it an entry.
- **When a detailed entry has lapsed, should a broader one take over?** It does, so that a temporary rate can end by itself.
- **Is freight shared by weight or by value?** By weight, unless the request asks for value. Insurance is always shared by value.
- **Does an exemption waive the minimum charge too?** It does.
- **Is an exemption's value ceiling for a line or for the consignment?** For the consignment, with freight and insurance, so that splitting goods over more lines gains nothing.
- **How is duty rounded?** On each line, to the nearest fils, with a half going up. The total is the sum of the lines.

## Rules that must always hold
1. The lines' shares of freight and of insurance add up to what I was billed, to the fils.
2. The lines' duties add up to the total that I'm quoted, to the fils.
3. My goods are charged by the most specific entry in force on my date, and never less than its minimum unless they're exempt.
4. A short code is never guessed. If more digits could change my duty, I'm asked for them.
5. I get an exemption only if all of its conditions are met on my date, and then I do get it.
6. My money is converted at the rate for my date. If there's no such rate, I get no quote.
7. Nobody can use the server to flood someone else.
