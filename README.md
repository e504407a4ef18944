# Customs Duty Quote

This is a UDP server that estimates the duty on goods leaving a Dubai free zone for the local market. A clerk sends the lines of an invoice, with the freight and a date. The server answers with each line's duty under the tariff that the customs desk supplies, or says what else it needs to know.

These are the words that it uses:
- Amounts are in dirhams (AED), and are exact to the **fils**, which is a hundredth of a dirham.
- A line's **customs value** is the value of its goods in dirhams, plus its share of the freight and the insurance.
- A commodity **code** names a kind of goods, and each further pair of digits narrows it down. So `69` (ceramics) **covers** `6907` (tiles).
- An **entry** is a row of the tariff. It gives the rate of duty, and perhaps a minimum charge, for the goods that one code covers between certain dates.
- An **exemption** waives the duty on goods that meet its conditions, such as where they come from. A **preference** offers them a lower rate, as a trade agreement does. A **surcharge** is an extra duty, such as one against dumping.

## Running it
Run these commands in bash, from the project's top folder. They build the server, and start it in the background with the sample tariff, whose rates are made up.

    stet build
    tmp/main --listen 127.0.0.1:9000 --tariff examples/tariff.json &
    sleep 1

Once it has printed `listening on 127.0.0.1:9000`, send it a request and print the reply:

    exec 3<>/dev/udp/127.0.0.1/9000
    cat examples/request.json >&3
    dd bs=65507 count=1 status=none <&3

The reply is one line of JSON, shown here with just the first of the invoice's three lines. Those washing machines pay 5% of their customs value, under the entry for `84`.

    {"status":"quoted","id":"invoice-4471","duty":1208.60,
     "customs_value":{"goods":7334.50,"freight":367.25,"insurance":50.00,"total":7751.75},
     "lines":[{"code":"845011","duty":208.60,"basis":"rate",
       "customs_value":{"goods":4100.00,"freight":44.07,"insurance":27.95,"total":4172.02},
       "entry":{"code":"84","description":"Machinery","from":"2020-01-01","rate":{"percent":5.0000}}},
      …]}

The second sample request is for 10,000 dirhams of tiles from India, with a certificate of origin:

    cat examples/tiles.json >&3
    dd bs=65507 count=1 status=none <&3

They pay 2% under the preference `india`, in place of their entry's 5%, and then the surcharge `tiles`. Their line of the reply begins:

    {"code":"690722","duty":2550.00,"basis":"preference",
     "preference":{"name":"india","rate":{"percent":2.0000}},
     "surcharges":[{"name":"tiles","rate":{"percent":23.5000},"amount":2350.00}],…}

To stop the server, run:

    kill $!

The tariff is read at the start, so restart the server after changing it. The exit code is 2 for a bad option or tariff, and 1 if the socket fails.

**Open the port only to the desk's clerks, and no more widely.** Anyone who can reach it may ask, and no sender is limited, so one busy sender can shut the others out. Nothing is encrypted or saved.

## How a line is charged
1. Every amount is converted to dirhams, at the tariff's exchange rate for the request's date.
2. The freight is shared over the lines whose price doesn't include it, by weight unless the request asks for value. The insurance is shared over every line, by value. Each share is rounded down, and the spare fils go to the lines that lost the most by that, or in a tie to the earlier.
3. The line's entry is the most specific one in force that covers its code, so a code that the tariff doesn't list is quoted under a broader entry.
4. If more digits could bring the line a different rate or minimum, or another surcharge, the server asks for them. Unless the line is already exempt, it also asks if they could bring an exemption or another preference.
5. A line that meets all of an exemption's conditions pays neither the rate nor the minimum, and ignores preferences. If it meets several exemptions, the first in the tariff is named.
6. Any other line pays the lowest duty under its entry's rate or a preference that it meets, but never less than the entry's minimum. In a tie the entry's rate is used, and then the earliest preference.
7. Every surcharge in force that covers the line's code and lists its origin is then added, even if the line is exempt. Surcharges don't count towards the minimum.

## Requests
A request is one JSON object in one datagram, as in examples/request.json. If no reply comes, send it again. A field with `?` may be left out, and an unknown one is refused. One UTF-8 byte-order mark at the very start is skipped, though its three bytes count towards the datagram's size.

| Field | Holds |
|-|-|
| `id`? | Up to 64 bytes, which the reply repeats |
| `date` | The day whose rates, exemptions, preferences and surcharges apply |
| `freight`, `insurance`? | An `amount` and its `currency` |
| `freight_by`? | `"weight"`, the default, or `"value"` |
| `lines` | 1 to 100 lines, with the fields below |
| `code` | An even number of digits, from 2 to 12. Dots and spaces may come between pairs of digits, as in `0803.90`, but not inside one, as in `803.9` |
| `value`, `kg` | The whole line's value, as an `amount` and its `currency`, and its weight, which is used both for freight and for duty |
| `origin` | A country's two capital letters: one of the 249 codes of ISO 3166-1, or `XK` for Kosovo, as listed in src/country.stet. Any other, such as `UK` or `EU`, is refused |
| `quantity`? | A `count` and its `unit` |
| `documents`? | Each has a `kind`, and is valid `from`? one day `through`? another |
| `freight_included`? | `true` if the line's value already includes its freight, or `false`, the default. A null is refused. With `true` the line gets none of the request's `freight`, which is shared over the other lines. It still gets its share of insurance, and needs its `kg` |

## Replies
A reply is one JSON object, whose amounts are in dirhams. Its `status` is one of these:

| Status | With |
|-|-|
| `quoted` | The request's whole `duty` and `customs_value`, and its `lines`, as below |
| `not_quoted` | `problems`, each with its `problem` and, unless it's about the whole request, its `line`, counted from 1 |
| `bad_request` | A `message` that says what's wrong and where |
| `needs_padding` | `pad_to`. Add spaces to the end of the request until it has that many bytes, and send it again. That gets its real reply |

Each quoted line has these fields:

| Field | Holds |
|-|-|
| `code` | The digits that were sent |
| `duty` | All that the line pays, including its surcharges |
| `basis` | What settled the duty before surcharges: `rate`, `minimum`, `preference` or `exemption` |
| `exemption`? | The name of the exemption that applied |
| `preference`? | The `name` and `rate` of the preference that was used. The `basis` is then `minimum` if that's more than the preference's charge, and otherwise `preference` |
| `surcharges`? | Each one's `name`, `rate` and `amount`, in the tariff's order. It's left out if there are none |
| `customs_value` | The line's `goods`, `freight` and `insurance`, and their `total` |
| `entry` | The tariff's entry. If a quote wouldn't fit in a datagram, every entry's `description` is left out |

A request is quoted whole or not at all. These are the problems that can stop it:

| Problem | Means |
|-|-|
| `code_too_short` | More digits could change the duty. `longer_codes` has up to 20 codes that make it uncertain, and `more` counts the rest. They're the entries' codes, or the exemptions' if the entries agree, or else the preferences' and the surcharges' together. Send the goods' own full code, whether or not it's one of those. Adding zeros helps only if the tariff lists the code with them |
| `no_entry` | The tariff has nothing for this code on this date |
| `needs_quantity` | The entry, a preference that's met or a surcharge needs a quantity in this `unit` |
| `no_exchange_rate` | The tariff has no rate for this `currency` on this date |
| `no_value` | The goods are worth nothing, to the nearest fils |
| `no_line_for_freight` | The freight comes to a fils or more, but every line has `"freight_included":true`. Unmark the lines that the bill is for, or send a freight of 0. It has no `line` |
| `too_large` | An amount, a charge, a line's duty or the consignment's value is over 100 billion dirhams |
| `too_long` | The quote wouldn't fit in a datagram, even without descriptions. It has no `line` |

## The tariff
The tariff is a JSON file with five lists, as in examples/tariff.json. Every item is in force `from` one day `through`? another, both included. The server won't start if a field is misspelled, if an origin isn't one that a request may have, or if a code has two entries on one day, a currency two rates, or a name two surcharges, even for different goods or origins.

- `entries` have a `code`, a `description`?, a `rate` and a `minimum`?. Each of those two is one of `{"percent":5}`, `{"per_kg":0.25}`, `{"per_unit":{"unit":"stick","dirhams":0.1}}` and `{"per_line":25}`. A percentage is of the line's customs value.
- `exchange_rates`? have a `currency`, and the `dirhams` that one unit of it buys.
- `exemptions`? have a `name` and at least one condition. The goods have to come under one of the `codes`?, come from one of the `origins`?, and have all of the `documents`?, valid on the date. The whole request's customs value can't be over `max_consignment_value`?. Leave out a condition or an end date that doesn't apply, since a null or an empty list in an exemption is refused. It may be a cell that was left blank by mistake.
- `preferences`? are written like exemptions, with the same conditions and refusals, and also have a `rate` in one of an entry's four forms.
- `surcharges`? have a `name`, `codes`, `origins` and a `rate`, and no other conditions. A null or an empty list in one is refused.

Units, kinds of document, exemptions, preferences and surcharges are named by up to 32 small letters, digits, hyphens and underscores.

A line has one `quantity`, so **use one unit for all the charges on the same goods.** Otherwise they get `needs_quantity`, whichever unit the clerk gives.

**To renew a preference or an exemption, end the old one first.** The server won't start if two preferences, or two exemptions, have the same name, share a day, and cover some of the same goods from the same origin. A code covers the longer codes under it, and leaving out `codes` or `origins` covers all. Documents, ceilings and rates don't matter. One name may have many rates for different goods or origins.

## Zeros at the end of a code
Invoice systems fill a short code out with zeros, so the server takes `00` pairs off the end of a line's code, one at a time. It stops as soon as what's left has only two digits, doesn't end in `00`, or is exactly a code that's listed by an entry, an exemption, a preference or a surcharge in force on the request's date. Their other conditions don't matter for this. The line is then answered as if it had been sent with what's left, except that a quoted line's `code` has all the digits that were sent. So with the sample tariff, `2200.00` is asked about, just as `22` is.

Digits alone can't tell padding from a real code such as `2203.00`. **If a real code ends in `00` and the tariff charges differently for its neighbours, it needs an entry of its own to be quoted.** Entries' codes are taken as written.

The server won't start if an exemption, a preference or a surcharge lists a code of four or more digits that ends in `00`, unless an entry, of whatever dates, has exactly those digits. Take the zeros off, as in `6907` for `6907.00`, or give the code an entry.

## Padding, and datagrams that get no reply
A sender's address can be forged, so a reply is never more than three times the size of its request. If the reply would be larger, the server sends `needs_padding` in its place.

A datagram gets no reply if it doesn't begin with `{` after any white space, looks like a reply, or is too small even for `needs_padding`. One that isn't a valid request is answered only if it contains `"lines":[{` or `"freight":{`, with any white space around the colon and the bracket. Anything else may be another server's error, and the two would answer each other forever.

## Limits
- **A renewal under another name isn't caught.** If `india-2027` is added and `india` isn't ended, goods get whichever is cheaper.
- **Nor is a mistyped code, a padded entry, or five digits filled out with one zero,** since the server has no list of the codes that exist. `2280.30` sent for `2208.30`, an entry written as `6907.00` for `6907`, and `8450.10` sent for `8450.1` can each get too low a quote, with no warning.
- **A peer whose errors contain `"lines":[{` or `"freight":{` is still answered.** If all of them do, one forged datagram can start an endless exchange with it.
- **Splitting a consignment over requests can bring it under a value ceiling,** since each request is valued by itself. One of more than 100 lines has to be split.
- **Hundreds of thousands of preferences slow replies,** so list codes together where their terms agree.
- **Large datagrams haven't been tried over a real network.** Requests and replies of up to 65,507 bytes have only been sent within one machine. A real network splits a large one into fragments, and loses all of it if it drops any of them.

## What's proved and what's tested
`stet prove` checks the proofs, which hold for every input, and `stet test --scripts` runs the tests. The proofs cover working out an answer. Reading the request and the tariff, and writing that answer into the reply, are only tested.

### Proved
NOTES.md lists the rules that must always hold, and these are the ones that are proved:
- The lines' freight, insurance and duty add up exactly to their totals.
- Money is converted to the nearest fils, at the one rate for the request's date.
- Each line is charged by the one most specific entry in force, and never less than its minimum unless it's exempt.
- A short code is never guessed, though zeros that the tariff lists count as real digits. If a line is still quoted with more digits, its duty is the same.
- Zeros count as real digits only if some entry has that code. Adding them never gets a quote for a line that would be refused, unless the tariff lists the code with some or all of them. Taking them off never changes a quoted line's duty or entry.
- A line is exempt exactly when it meets all of an exemption's conditions on the date.
- A line gets the best preference that it meets, and a preference never raises its duty.
- On any day, goods from one origin come under at most one preference of a given name, and at most one exemption of a given name.
- Every surcharge on a line is charged exactly once.
- A line whose price includes its freight gets none. Marking it changes no line's insurance, as long as the request is still quoted.
- The server sends nothing but replies, at most one each time that it handles a datagram, and only to its sender. That a reply is at most three times the size of its request, and fits in a datagram, is checked on every call.

It's also proved that:
- Every quote follows "How a line is charged", and its `basis`, `exemption` and `preference` say truly what settled each duty. Zeros are taken off as "Zeros at the end of a code" says.
- Except for `too_long`, every problem that's given is true. A refusal names just the lines that can't be quoted, unless it's about amounts, currencies or freight, and then it has one problem.
- No tariff in use gives a code two entries on a day, a currency two rates, or a name two surcharges. Once a tariff has been read, it's refused only for one of those faults, an overlapping renewal, a padded code or an item with no conditions.
- If a padded datagram's reply is small enough to need no padding, the datagram gets the same reply without it.
- No request makes the program's own arithmetic overflow.

### Taken on trust
The proofs take the request and the tariff at their word, so they can't catch the mistakes under "Limits". They also rely on Stet's standard library. Most of that is proved separately, but these things are assumed:
- The library's `sorted_by` asks for the sort keys of only the items in its list. The search for renewals relies on that, and so every claim about a tariff in use does too. This is the "unproved library code" that `stet prove` reports.
- A set that's built into the program, as the list of countries is, acts like one that's made as it runs.
- The library runs each task, and keeps tasks from changing each other's data.

### Only tested
- A request and a tariff may have just the 250 origins, and padding a datagram as asked gets its real reply. Those two are among the rules that must always hold.
- Every request gets a reply, and the library hands each datagram to the program once and intact.
- The server ignores its own replies, and other servers' errors that have neither `"lines":[{` nor `"freight":{`.
- JSON and codes are read and written as this page says. That includes byte-order marks, `bad_request`, refusing nulls and empty lists, and the messages about a tariff.
- A quote is `too_long` just when it wouldn't fit without descriptions, and one with no preference or surcharge never is.
- When several problems are true, the one that's given is the one that NOTES.md says. `longer_codes` and `more` leave out no code.

The tests compare whole replies with a plain model, on generated tariffs and requests of up to 100 lines. They also run the built server with 60,000 entries, 60,000 preferences of one name, 15,000 surcharges and the largest requests.
