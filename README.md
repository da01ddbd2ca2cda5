# smudge
To test a tool that cleans up or matches records, you need messy data whose truth you know. This Stet package makes it. You give it clean records, and it returns dirty copies with typos, swaps, blanks and duplicates. It also returns an exact answer sheet, which lists every edit and says which dirty records came from the same clean one.

## Making dirty records
1. Add the package to your project with `stet add PATH/TO/smudge data/smudge`.
2. Write a `Plan`. Its rules say which mistakes may be made, and its budget says how many.
3. Call `corrupt` with your records, the plan and some `Dice`, which supply the random numbers.
4. Give the result's `records` to your tool, and score it against the `answers` and `groups`.

This program makes four mistakes in two records and one duplicate, and then uses `undo` to show what each was before.

```stet
import data/smudge { Confusions, Dice, Plan, Record, Rule }

fn main() {
  clean: List<Record> = [
    Map.of_pairs([("id", "1"), ("first", "Arne"), ("last", "Olsen")]),
    Map.of_pairs([("id", "2"), ("first", "Zoë"), ("last", "Burns")]),
  ]

  look_alikes = Confusions.of_groups(["0 O", "1 l I", "rn m"])
  plan = Plan {
    rules: [
      Rule { name: "misread", kind: :confuse(look_alikes), weight: 5 },
      Rule { name: "transposed", kind: :transpose, weight: 3 },
      Rule { name: "names swapped", kind: :swap_fields, fields: ["first", "last"] },
    ],
    budget: 4,
    duplicates: 1,
    protected: ["id"],
  }

  var dice = Dice.seeded(7)
  dirty = smudge.corrupt(clean, plan, edit dice)
  if dirty.shortfall > 0 { Console.print("{dirty.shortfall} mistakes couldn't be made") }
  for at, record in dirty.records {
    original = smudge.undo(record, dirty.answers[at].mistakes)
    Console.print("{record.values()} was {original.values()}")
  }

  Console.print("groups: {dirty.groups}")
}
```
It prints:
```text
["2", "Zoë", "Burns"] was ["2", "Zoë", "Burns"]
["1", "Arne", "10sen"] was ["1", "Arne", "Olsen"]
["1", "Anre", "Olsen"] was ["1", "Arne", "Olsen"]
groups: [[1, 2], [0]]
```
The last line says that dirty records 1 and 2 came from the first clean record, and dirty record 0 from the second. The same records, with their fields in the same order, and the same plan and seed give the same result, in later versions too.

For a longer example, which prints the answer sheet and scores a naive tool, run `stet run demo/main.stet`.

## What you give it
A `Record` is a `Map<Text, Text>` from each field's name to its value. Records needn't all have the same fields. A `Plan` needs only its rules and its budget.

| `Plan` | Default | Meaning |
|-|-|-|
| `rules` | | The mistakes that may be made |
| `budget` | | How many mistakes to make, in all the records together |
| `protected` | `[]` | Fields that never change, even if a rule names them. A duplicate has them too, so hide a protected id from the tool that you test |
| `formats` | none | A `Format` for any field, by its name. See Formats, below |
| `max_mistakes_per_record` | no limit | The most mistakes that one dirty record gets |
| `duplicates` | `0` | How many extra copies to make of random records. Each starts clean, and may stay so unless you set `min_mistakes_per_duplicate` |
| `max_duplicates_per_record` | no limit | The most extra copies that one clean record gets |
| `min_mistakes_per_duplicate` | `0` | The least number of mistakes for each duplicate. See A least for each duplicate, below |
| `spares_originals` | `false` | Damage only the duplicates |
| `is_shuffled` | `true` | If false, the originals come first, in order |

A `Rule` allows one kind of mistake, and says how likely it is and where it may be made.

| `Rule` | Default | Meaning |
|-|-|-|
| `name` | | What the answer sheet calls its mistakes |
| `kind` | | What it does to a value, from the next table |
| `weight` | `1` | How likely it is, among the rules that could make an allowed mistake in the record. 0 means never |
| `fields` | all | The fields that it may damage. Name one more than once to weight it: with `["a", "a", "a", "b"]`, a is drawn three times as often as b |
| `field_state` | `:either` | `:clean` keeps it off fields that are already damaged, and `:damaged` keeps it to those |
| `dependencies` | `[]` | Each `Dependency { after: "rule name", weight }` replaces the weight in a record where that rule has made a mistake. The first that applies is used |
| `ignores_formats` | `false` | Lets it write values that don't fit their formats |

So a rule of weight 0 with a dependency only ever follows another mistake, and a dependency of weight 0 rules it out after one.

| `Kind` | Example |
|-|-|
| `:confuse(table)` | Arne → Ame |
| `:stray(table)` | Arne → Arnwe, where the table has w for e |
| `:omit` | Arne → Are |
| `:repeat` | Arne → Arrne |
| `:transpose` | Arne → Anre |
| `:swap_words` | Arne Berg → Berg Arne |
| `:blank` | Arne → nothing |
| `:swap_fields` | Two of the rule's fields exchange their values |
| `:swap_day_and_month` | 03/04/2001 → 04/03/2001, in a date that fits its field's date format |
| `:wrong_choice` | M → F. Any value, even an empty one, becomes another from its field's choice format |

The first two kinds take a table of text that's easily mistaken for other text. Make one with `Confusions.of_groups(["1 l I"])`, `Confusions.of_keyboard(["qwertyuiop", "asdfghjkl", "zxcvbnm"])` or, for confusions that go one way, `Confusions.of_pairs([("ph", "f")])`. `add(piece, alternative)` extends one.

The random numbers are `Dice.seeded(seed)`, or `Dice.of_numbers(numbers)` for a list of your own. Each number is taken modulo the number of options, so make all of its 64 bits random. See Limits, below.

Each mistake draws a record, then a rule by weight, then a field, and then one of the value's slips. A slip is one way for the rule to spoil the value, such as leaving out the r of "Arne". A mistake works on whatever the earlier mistakes left, and never takes a field back to a value that it has held. It can still hide an earlier mistake, as a blank does, so a record may look less damaged than its list of mistakes says. `field_state: :clean` on every rule prevents that.

## A least for each duplicate
By chance, some duplicates get no mistake, and any matching tool finds those. To prevent that, set `min_mistakes_per_duplicate`, which this page calls the least. Each duplicate then gets that many mistakes first. They're ordinary mistakes, and come out of the budget, so make it at least `duplicates` times the least. The rest is spent as usual, and a duplicate is as likely to get more as any other record.

A duplicate can still end up with fewer. It's kept, and **the result's `duplicates_below_min` lists it**, so that you can leave it out of a score. That happens in three ways:
- It runs out of allowed mistakes, as one whose fields are all empty does. What it couldn't use stays in the budget.
- `max_mistakes_per_record` is below the least. The limit wins, so every duplicate is listed.
- The budget runs out first. Each mistake has then gone to a random duplicate that had fewer than the least, so some may have none. That isn't a `shortfall`.

The least sets a duplicate apart from its clean record. It can still end up equal to another duplicate, or to an original that isn't spared and got the same mistakes.

## Formats
Real mistakes have usually got past an entry form. Give a field a format, and a mistake is only made if what it writes there fits, so a swap has to suit both fields. One that wouldn't fit costs no budget.

```stet
plan = Plan {
  rules: [
    Rule { name: "transposed", kind: :transpose, weight: 5 },
    Rule { name: "American date", kind: :swap_day_and_month, weight: 2 },
    Rule { name: "wrong box", kind: :wrong_choice, weight: 2 },
    Rule { name: "malformed", kind: :omit, ignores_formats: true },
  ],
  budget: 100,
  formats: Map.of_pairs([
    ("zip", Format.masks(["#####", "#####-####"]).required()),
    ("born", Format.date("DD/MM/YYYY", earliest: "1900-01-01", latest: "2020-12-31")),
    ("sex", Format.choice(["M", "F", "X"])),
  ]),
}
```

| `Format` | The whole value has to be |
|-|-|
| `Format.masks(masks)` | A match for one of the masks. `#` is a digit from 0 to 9, `@` is a letter from A to Z in either case, and any other character, or one after a backslash, stands for itself |
| `Format.date(layout, earliest, latest)` | A real Gregorian date, padded with zeros. The layout has YYYY, MM and DD once each and no other Y, M or D, and its other characters stand for themselves. The bounds are written as YYYY-MM-DD whatever the layout, and default to the ends of years 1 to 9999 |
| `Format.whole_number(lowest, highest)` | A number in that range, in digits, with no leading zero, and a minus sign only if it's negative |
| `Format.choice(values)` | Exactly one of the values |
| `Format.length(limit)` | At most that many characters, as a person counts them |

A mask's `#`, `@` or backslash, or a layout's Y, M or D, also stands for itself if a combining mark (Unicode's category M) comes straight after it, as in the keycap #️⃣. Nothing else beside one changes its meaning, except a mask's backslash before it.

Ranges include both ends. An empty value fits every format, unless it's `.required()`, and then it never does. `format.fits(value)` tests a value.

A clean value that doesn't fit is no error, but **look at the result's `misfits`**, which lists such values, since that's how a wrong layout shows. Like a value that a rule with `ignores_formats` has spoiled, it's only edited into one that fits, unless the rule ignores formats.

## What you get
`corrupt` returns a `Dirty`, which `json.encode` can write.

| `Dirty` | Meaning |
|-|-|
| `records` | The dirty records |
| `answers` | For the record at the same position: its `source` among the clean ones, `is_duplicate`, and its `mistakes` in order. A mistake has its `rule` and its `edits`, and an edit has a `field` with its value `before` and `after` |
| `groups` | For each clean record, the positions of the dirty ones that came from it |
| `shortfall` | The part of the budget that couldn't be spent |
| `duplicate_shortfall` | The duplicates that couldn't be made |
| `misfits` | The clean values that don't fit their formats, protected ones included. Each has its record's position, `source`, and its `field`. They're in order of record and then of its fields, and a field that a record lacks isn't one |
| `duplicates_below_min` | The positions in `records` of the duplicates that have fewer mistakes than `min_mistakes_per_duplicate`, in rising order. It's empty in JSON that was saved before there was a least |

`corrupt` fails with a `PlanError` if the plan names a field that no record has, depends on a rule that it doesn't have or uses a rule's name twice, and with `OutOfNumbers` if your list runs out. It also fails with the `PlanError` `:bad_format(field, fault)`, even with no records, for a bad layout, no masks or choices, a mask that ends in a lone backslash, a backwards range or a bound that isn't a real date. `undo` fails with a `Mismatch` if a field doesn't hold what its edit left. It can't tell another record's mistakes from this one's if they left the same values, as two blanks do.

## Limits
- **A list of numbers needs random low bits.** If they're all zero, as in a float that was multiplied by 2^64, a few records and rules get every mistake. The numbers also have to be much larger than the count of records and the sum of the weights, so 32 bits aren't enough for weights in the billions.
- **Each row of a keyboard is taken to start half a key to the right of the one above.** So a number pad, or a German bottom row that starts with `<`, gets wrong neighbors. A Turkish I does too, because its case differs from Unicode's default. `add` can't take a neighbor away, so make those tables with `Confusions.of_pairs`.
- **A table matches inside words.** If "St" may be "Street", then "Stanley" may become "Streetanley".
- **A table only matches whole characters.** So it never matches a Hindi vowel sign, or a Persian half-space, that's joined to a letter.
- **A table draws among all of a value's slips,** so a piece with more alternatives is hit more often. On a keyboard, the s of "sq" is hit three times as often as the q.
- **A duplicate can end up equal to a record of another group, or wholly empty.** No tool could match it rightly, and it isn't listed for that.
- **Padding takes mistakes too,** so trim your values first if your tool would.
- **A second call can undo the first one's mistakes,** since it takes the records that you give it as clean.
- **A table that inserts a virama or a zero-width joiner can make a value huge.** Those join characters into one, and `:repeat` then doubles all of it.

## Time and memory
These are the times that some large plans take in an optimized build.

| Plan | Time | Memory, with the clean records |
|-|-|-|
| A million records of six fields, half a million duplicates and three million mistakes | 7 s, or 9 with a least of 4 | 2.5 GB |
| 100,000 records with a format on each of five fields, 50,000 duplicates and 300,000 mistakes | 2 s | |
| 100,000 wrong choices in 10,000 records of 100 choice fields, with four typo rules that never fit | 1.2 s | 370 MB |
| 400 stray keys in 200 records, each with a note that's at its limit of 4,000 characters | 0.1 s | 4 MB |
| 3,000 words inserted in addresses, from a table of 50,000 | 4 ms | 7 MB |
| 200,000 mistakes in 100 records of 20,000 fields | 0.8 s | 470 MB |

A table's size and a record's width hardly change what a mistake costs. These do:
- **A long value,** since its edit holds the whole value twice.
- **A record that already has thousands of mistakes.** 200,000 in a single record of two million fields take 15 seconds.
- **A rule that can only apply to a few of a wide record's fields,** since it draws the others first. If a third rule can only apply to one of those 20,000 fields, that plan takes 8 seconds. Name the field in the rule's `fields` to avoid that.
- **Finding that nothing fits.** A rule tries each of a value's slips, at about 10 million a second, unless their length alone rules them out. It remembers the answer for each of a field's choices, and for any other value with many slips, unless its format is a length. So a table of 50,000 words takes about 20 seconds to find that it can't spoil any of 1,000 short choices. There too, name the rule's `fields`.
- **Fields whose different values can't be swapped.** That search grows with the square, and takes 0.05 seconds for 1,000, each time that the rule is drawn.

In a record of 32 fields or more, each rule that's drawn for it keeps up to about 20 bytes for each field, until `corrupt` returns.

## What's proved
Stet's prover has shown that these hold for any records, plan and random numbers, and `stet prove` checks them again. Read them with "Where the proofs stop", below.

`corrupt` comes to an end. It fails with a `PlanError` exactly when the plan has one of the faults above, except that field names aren't checked if there are no records. With a valid plan and seeded dice, it doesn't fail.

Whenever it returns:
- `undo` turns each dirty record back into its original, exactly.
- Protected fields are unchanged, and with `spares_originals`, so are the originals.
- No record has more than `max_mistakes_per_record` mistakes, or more than `max_duplicates_per_record` duplicates.
- Every mistake has an edit, every edit gives its field a value that it has never held, and every edited field ends up different from the original.
- Every mistake keeps to its rule's `fields` and `field_state`, and the rule's weight was above 0 at the time, given its `dependencies`.
- Every value that a mistake writes fits its field's format, unless its rule ignores formats. If no rule does, a dirty value that doesn't fit came that way in the clean record.
- `misfits` has every clean value that doesn't fit, and no other.
- A `:swap_fields` mistake exchanges two fields' values, and a `:wrong_choice` writes one of its field's choices.
- The mistakes and the shortfall add up to the budget. There's a shortfall only if no record can take another mistake: each is spared, is at its limit, or has no allowed mistake left.
- Duplicates get their least first. No original has a mistake, and no duplicate has more than the least, while a duplicate with fewer could take another.
- If the budget covers the least for every duplicate that was made, each has its least or can't take another mistake.
- `duplicates_below_min` has every duplicate with fewer mistakes than the least, in rising order, and no other record. With a least of 1 or more, a duplicate that it doesn't list differs from its clean record.
- The duplicates that were made and `duplicate_shortfall` add up to the number that you asked for. They're short only if every record has as many as it may.
- Each group lists exactly the dirty records that came from its clean one, and exactly one of them isn't marked as a duplicate.
- The same records, with their fields in the same order, and the same plan and dice give the same result again.

### Where the proofs stop
- **What the other kinds of mistake do is only tested.** The package lists a value's slips for each kind, such as every way to omit a letter of "Arne". It's proved that a mistake comes from that list, but not that the list is right or complete. A wrong slip would be a mistake of the wrong kind, and a missing one could cause a needless shortfall, or leave a duplicate below the least.
- **Which slips are over a length limit is only tested.** To pass over those, the package counts just the characters around each, and "no allowed mistake is left" takes its word. A wrong count could cause a needless shortfall, or leave a duplicate below the least. It couldn't let a long value in, since each that's written is counted in full.
- **Making a format is only tested:** that `Format.masks`, `Format.date` and the rest read their arguments rightly, and spot the faults in them. Whether a value fits the format that they made is proved, though counting characters is left to Stet's `unicode`.
- **"Can't take another mistake" is about a record as it ended up.** After an early blank, say, other random numbers might have given it more.
- **They don't rule out a panic or a long wait.** Positions in lists and text are checked at run time.

## What's only tested
`stet test --thorough --scripts` checks these on many cases, but not on all.
- **Each kind of mistake does what its name says, and misses nothing.** Its slips match those of a separate, plain model. That's checked for every value of up to three characters from an awkward alphabet, and for longer random values with random tables. The model and the package both rely on Stet's `unicode` to find where a character ends.
- **Formats mean what this page says.** On random formats, a second model agrees about which values fit, which mistakes can be made and the order of the misfits. Examples cover the faulty formats, and each code point in Unicode's planes 0, 1 and 14 is tried beside a mask's or a layout's sign.
- **A slip that fits a length limit isn't passed over.** The quick count is compared with a count of the whole value, on text that's made of each kind of code point that Unicode joins.
- **Your seeds keep giving the same result.** The results of 240 varied plans and four large ones are pinned. They cover every kind and format, narrow and wide records, and where a list of numbers runs out.
- **The random choices are fair.** Mistakes, duplicates and the shuffle are spread evenly over the data set, with or without a least. Every rule, field and slip can be drawn. Mistakes follow the weights of the rules that can apply, and of fields that are named more than once, and each wrong choice is equally likely.
- **Tables hold what you gave them.** A pair works one way, a group works every way, and a keyboard's keys are mistaken for just those that they touch.
- **Values don't grow out of hand,** apart from the limit about joiners above. A repeat adds just one character.
- **Large plans are quick.** The last four plans under "Time and memory" each take less than 10 seconds, and others of their kinds have time limits too. Without formats, the search for a mistake takes only a few random numbers for each field.
- **The rest of the result is as described.** Unshuffled records come in order, a `PlanError` names what's wrong, and JSON that an earlier version saved can still be read.
