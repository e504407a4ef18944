# Customs Duty Quote

A UDP server that estimates the duty on goods leaving a Dubai free zone. It converts a request's amounts to dirhams, spreads freight and insurance over its lines, and charges each line by the most specific entry in the desk's tariff on the given date. A line's origin can bring an exemption, a preference's lower rate, or surcharges.

## Running it
    stet build
    tmp/main --listen 127.0.0.1:9000 --tariff examples/tariff.json

The sample tariff's rates are made up. To ask for a quote, in bash:

    exec 3<>/dev/udp/127.0.0.1/9000
    cat examples/request.json >&3
    dd bs=65507 count=1 status=none <&3

The reply is one line, shown here with just the first of its three items:

    {"status":"quoted","id":"invoice-4471","duty":1208.60,
     "customs_value":{"goods":7334.50,"freight":367.25,"insurance":50.00,"total":7751.75},
     "lines":[{"code":"845011","duty":208.60,"basis":"rate",
       "customs_value":{"goods":4100.00,"freight":44.07,"insurance":27.95,"total":4172.02},
       "entry":{"code":"84","description":"Machinery","from":"2020-01-01","rate":{"percent":5.0000}}},
      …]}

The tariff is read at the start, so restart the server after changing it. The exit code is 2 for a bad option or tariff, and 1 if the socket fails.

**Open the port only to the desk's clerks, and no more widely.** Anyone who can reach it may ask, and no sender is limited, so one busy sender can shut the others out. Nothing is encrypted or saved.

## Requests
A request is one JSON object in one datagram, as in examples/request.json. If no reply comes, send it again. A field with `?` may be left out, and an unknown one is refused. One UTF-8 byte-order mark at the very start is skipped, though its three bytes count towards the datagram's size.

| Field | Holds |
|-|-|
| `id`? | Up to 64 bytes, which the reply repeats |
| `date` | The day whose rates, exemptions, preferences and surcharges apply |
| `freight`, `insurance`? | An `amount` and its `currency` |
| `freight_by`? | `"weight"`, the default, or `"value"` |
| `lines` | 1 to 100 lines, with the fields below |
| `code` | An even number of digits, from 2 to 12. Dots and spaces may come between pairs of digits, as in `0803.90`, but not inside one, as in `803.9` |
| `value`, `kg` | The whole line's value, as an `amount` and its `currency`, and its weight |
| `origin` | A country's two capital letters: one of the 249 codes of ISO 3166-1, or `XK` for Kosovo, as listed in src/country.stet. Any other, such as `UK` or `EU`, is refused |
| `quantity`? | A `count` and its `unit` |
| `documents`? | Each has a `kind`, and is valid `from`? one day `through`? another |
| `freight_included`? | `true` if the line's value already includes its freight, or `false`, the default. A null is refused. With `true` the line gets none of the request's `freight`, which is shared over the other lines. It still gets its share of insurance, and needs its `kg` |

### Zeros at the end of a code
Invoice systems fill a short code out with zeros, so the server takes `00` pairs off the end of a line's code, one at a time. It stops as soon as what's left has only two digits, doesn't end in `00`, or is exactly a code that's listed by an entry, an exemption, a preference or a surcharge in force on the request's date. Their other conditions don't matter for this. The line is then answered as if it had been sent with what's left, except that a quoted line's `code` has all the digits that were sent. So with the sample tariff, `2200.00` is asked about, just as `22` is.

Digits alone can't tell padding from a real code such as `2203.00`. **If a real code ends in `00` and the tariff charges differently for its neighbours, it needs an entry of its own to be quoted.** Entries' codes are taken as written.

The server won't start if an exemption, a preference or a surcharge lists a code of four or more digits that ends in `00`, unless an entry, of whatever dates, has exactly those digits. Take the zeros off, as in `6907` for `6907.00`, or give the code an entry.

## Replies
Amounts are in dirhams. The `status` is one of these:

| Status | With |
|-|-|
| `quoted` | The totals, and each line's `duty`, `customs_value` and `entry`. Its `basis` is `rate`, `minimum`, `preference` or `exemption`, and `exemption` names the one that applied. It may also have a `preference` and `surcharges`, as below |
| `not_quoted` | `problems`, each with its `problem` and, unless it's about the whole request, its `line`, counted from 1 |
| `bad_request` | A `message` that says what's wrong and where |
| `needs_padding` | `pad_to`. Add spaces to the end of the request until it has that many bytes, and send it again. That gets its real reply |

A sender's address can be forged, so a reply is never more than three times the size of its request. That's the reason for padding. A datagram gets no reply if it doesn't begin with `{`, looks like a reply, or is too small even for `needs_padding`. One that isn't a valid request is answered only if it contains `"lines":[{` or `"freight":{`, with any white space around the colon and the bracket. Anything else may be another server's error, and the two would answer each other forever.

| Problem | Means |
|-|-|
| `code_too_short` | More digits could change the duty. `longer_codes` has up to 20 codes that make it uncertain, and `more` counts the rest. They're the entries' codes, or the exemptions' if the entries agree, or else the preferences' and the surcharges' together. Send the goods' own full code, whether or not it's one of those. Adding zeros helps only if the tariff lists the code with them |
| `no_entry` | The tariff has nothing for this code on this date |
| `needs_quantity` | The entry, a preference that's met or a surcharge needs a quantity in this `unit` |
| `no_exchange_rate` | The tariff has no rate for this `currency` on this date |
| `no_value` | The goods are worth nothing, to the nearest fils |
| `no_line_for_freight` | The freight comes to a fils or more, but every line has `"freight_included":true`. Unmark the lines that the bill is for, or send a freight of 0. It has no `line` |
| `too_large` | An amount, a charge, a line's duty or the consignment's value is over 100 billion dirhams |
| `too_long` | The quote wouldn't fit in a datagram, even without descriptions. It has no `line` |

## The tariff
It's a JSON file with five lists, of which examples/tariff.json has the first three. Every item is in force `from` one day `through`? another, both included. The server won't start if a field is misspelled, if an origin isn't one that a request may have, or if a code has two entries on one day, a currency two rates, or a name two surcharges.

- `entries` have a `code`, a `description`?, a `rate` and a `minimum`?. Each of those two is one of `{"percent":5}`, `{"per_kg":0.25}`, `{"per_unit":{"unit":"stick","dirhams":0.1}}` and `{"per_line":25}`. A percentage is of the line's customs value, which includes its freight and insurance.
- `exchange_rates`? have a `currency`, and the `dirhams` that one unit of it buys.
- `exemptions`? have a `name` and at least one condition. The goods have to come under one of the `codes`?, come from one of the `origins`?, and have all of the `documents`?, valid on the date. The whole request's customs value can't be over `max_consignment_value`?. Leave out a condition or an end date that doesn't apply, since a null or an empty list in an exemption is refused.
- `preferences`? are written like exemptions, with the same conditions and refusals, and also have a `rate` in one of an entry's four forms.
- `surcharges`? have a `name`, `codes`, `origins` and a `rate`, and no other conditions. A null or an empty list in one is refused.

Units, kinds of document, exemptions, preferences and surcharges are named by up to 32 small letters, digits, hyphens and underscores.

**To renew a preference or an exemption, end the old one first.** The server won't start if two preferences, or two exemptions, have the same name, share a day, and cover some of the same goods from the same origin. A code covers the longer codes under it, and leaving out `codes` or `origins` covers all. Documents, ceilings and rates don't matter. One name may have many rates for different goods or origins.

### Preferences and surcharges
A preference is a reduced rate, such as a trade agreement's. A surcharge is an extra duty, such as one against dumping.

    {"entries": [{"code": "69", "from": "2020-01-01", "rate": {"percent": 5}}],
     "preferences": [
       {"name": "india", "from": "2020-01-01", "codes": ["69", "72"], "origins": ["IN"],
        "documents": ["origin-certificate"], "rate": {"percent": 2}}],
     "surcharges": [
       {"name": "tiles", "from": "2020-01-01", "codes": ["6907"], "origins": ["CN", "IN"],
        "rate": {"percent": 23.5}}]}

With that tariff, 10,000 dirhams of `6907.22` from India, with the certificate, are quoted:

    {"code":"690722","duty":2550.00,"basis":"preference",
     "preference":{"name":"india","rate":{"percent":2.0000}},
     "surcharges":[{"name":"tiles","rate":{"percent":23.5000},"amount":2350.00}],…}

- A line that isn't exempt pays the lowest of its ordinary duty and its duty under each preference that it meets. The entry's minimum still applies. If a preference is used, the line has `preference`, and its `basis` is `minimum` if that's more than the preference's charge, and otherwise `preference`.
- Then every surcharge that covers the line's code and lists its origin is added, even if the line is exempt. They're in `surcharges`, in the tariff's order, which is left out if there are none. The line's `duty` includes them, but its `basis` describes the duty before them.
- A code gets `code_too_short` if more digits could bring the line under another surcharge or, unless it's exempt, another preference.
- A line has one `quantity`, so **use one unit for all the charges on the same goods.** Otherwise they can't be quoted.

## Limits
- **A renewal under another name isn't caught.** If `india-2027` is added and `india` isn't ended, goods get whichever is cheaper.
- **Nor is a mistyped code, a padded entry, or five digits filled out with one zero,** since the server has no list of the codes that exist. `2280.30` sent for `2208.30`, an entry written as `6907.00` for `6907`, and `8450.10` sent for `8450.1` can each get too low a quote, with no warning.
- **A peer whose errors contain `"lines":[{` or `"freight":{` is still answered.** If all of them do, one forged datagram can start an endless exchange with it.
- **Splitting a consignment over requests can bring it under a value ceiling,** since each request is valued by itself. One of more than 100 lines has to be split.
- **Hundreds of thousands of preferences slow replies,** so list codes together where their terms agree.

## What's proved and what's tested
The proofs about quotes and refusals cover working out the answer. Reading the request and the tariff, and putting that answer into the reply, are only tested.

The proofs also take the request and the tariff at their word. Nothing checks that a code exists, so a mistyped one can get too low a quote.

**Proved of every tariff in use:** no code has two entries on a day, no currency has two rates, and no name has two surcharges. So goods have just one most specific entry, and money has just one worth. Dates that don't overlap are never refused as overlapping.

**Proved of renewals:** on any day, goods from one origin come under at most one preference of a given name, and at most one exemption of a given name. Two are never refused as overlapping unless they share a name, a day, some goods and an origin.

**Proved of zeros at the end of a code:**
- They're taken off exactly as "Zeros at the end of a code" says.
- They count as real digits only if some entry, of whatever dates, has that code. That goes for a line's code, and for every code that an exemption, a preference or a surcharge lists.
- Adding them never gets a quote for a line that would be refused, unless the tariff lists the code with some or all of those zeros. Any listing in force counts, even one for another origin.
- Taking them off never changes a quoted line's duty or entry. A refusal is about the code without them.

**Proved of every quote:**
- The lines' freight, insurance and duty add up exactly to their totals.
- Values, freight and insurance are the request's own, converted to the nearest fils at the rate for its date.
- Freight is shared by the chosen basis over the lines whose price doesn't include it, and insurance by value over every line. Each share is less than a fils from its exact part, and the spare fils go to the lines that lost most by rounding down, or in a tie to the earlier.
- A line whose price includes its freight gets none, not even a spare fils.
- Marking lines as `freight_included` changes no line's insurance, as long as the request is still quoted.
- Each line's entry is the most specific one in force that covers its code.
- A short code is never guessed, though zeros that the tariff lists count as real digits. More digits would bring no different rate or minimum, and no other surcharge. Unless the line is already exempt, they'd bring no exemption and no other preference either. So if the line is still quoted with more digits, its duty is the same.
- A line pays just the surcharges in force that cover its code and list its origin, each once, in the tariff's order and to the nearest fils.
- A line is exempt exactly when it meets all of an exemption's conditions on the date. It then pays only its surcharges, and names the first such exemption.
- Before surcharges, any other line pays the lowest duty under its entry's rate or a preference that it meets, to the nearest fils, but never less than the entry's minimum. In a tie the entry's rate is used, and then the earliest preference.
- A line's `basis` and `preference` say truly what settled its duty.
- A preference never raises a duty: the same tariff with no preferences never quotes the line for less.

**Proved of every `not_quoted`, except for `too_long`:**
- It has at least one problem, and each is true of the request or of the line that it names. That includes its `currency` or `unit`.
- It names every line that can't be quoted by the rules above, and no other. That includes a line with a missing quantity, or with a charge or a duty that's too large, even under a preference that it meets but wouldn't use. But a problem with the request's amounts or currencies, or `no_line_for_freight`, is reported alone.
- A `code_too_short` lists at least one longer code. Each would bring the line an entry where it has none, a different rate or minimum, an exemption, or another preference or surcharge.

**Proved of the server:**
- It sends nothing but replies. Each time that it handles a datagram, it sends at most one, to that datagram's sender.
- It takes in each datagram unchanged, and sends the reply that it works out unchanged. In between, a library passes the datagram along. That it does so once, and intact, is only tested.
- If a padded datagram's reply is small enough to need no padding, the datagram gets the same reply without it.
- No request makes the program's own arithmetic overflow.

**Checked on every call:** that a reply is at most three times the size of its request, and fits in a datagram. It's proved that nothing is sent without passing those checks. That a reply never goes unsent because it's too long for a datagram is only tested.

**Only tested:**
- Reading and writing JSON, including `bad_request`, reading a code's digits, and refusing an exemption or a preference with no condition, or a null or an empty list in one of those or in a surcharge.
- What the message says when a tariff is refused.
- That a byte-order mark changes nothing but a datagram's size.
- That a request and a tariff may have just the 250 origins. Each origin is checked as it's read, and a test tries every pair of letters.
- That a quote is `too_long` just when it wouldn't fit without descriptions, and that one with no preference or surcharge never is.
- Which problem is given when several are true, and that `longer_codes` and `more` leave out none of the codes that they should have.
- That every request gets a reply, and that padding it as asked gets the real one.
- That the server ignores its own replies, and other servers' errors that have neither `"lines":[{` nor `"freight":{`.

The tests compare whole replies with a plain model, on generated tariffs and requests of up to 100 lines, and run the built server with 60,000 entries, 60,000 preferences of one name, 15,000 surcharges and the largest requests.
