# Notes

## Open questions about the spec
- Should `:repeat` pass over a character that earlier mistakes have joined together? Today it doubles all of it. So with a table that puts a virama or a zero-width joiner in any gap, a value can double again and again: 80 mistakes turned कमल into 90 KB, for the worst of 200 seeds. Any cure would change what some seeds give, which rule 6 forbids, so it's left as it is.

## Rules that must always hold
1. Undoing a dirty record's listed edits gives me its original, exactly.
2. My protected fields and the originals that I spare never change, and no record gets more mistakes or duplicates than I allow.
3. Every listed mistake really altered a value, and a record with listed mistakes really differs from its original.
4. The mistakes made and the shortfall add up to my budget, and there's a shortfall only when no allowed mistake is left, however few of a value's slips would fit its format.
5. The groups are true: each dirty record is in the group of the record that it came from, and in no other. None of my records is lost, and each group has exactly one record that isn't a duplicate.
6. The same records, with their fields in the same order, and the same plan and random numbers give me the same result, in later versions too.
7. A mistake keeps to its rule's kind, fields, field state and dependencies. Every value that it writes fits its field's format, unless its rule ignores formats.
8. Mistakes and duplicates are spread over my whole data set: every record that can take one is equally likely to. The first mistakes are spread that way over the duplicates that have fewer than the least, and having had them makes a duplicate neither more nor less likely to get others.
9. No original gets a mistake, and no duplicate gets more than the least, while a duplicate with fewer could still be given one. The list of those that end up with fewer has every one of them, and no other record.

## Other rules that a user would notice
- The budget, a record's limit and the least all count listed mistakes, even those that a later one hides. A swap of two fields is one mistake, and making a duplicate costs nothing.
- A rule that can never apply isn't refused. A swap with only one field, a rule whose fields are all protected, or an empty table just leaves its share to the other rules, without a word.
- Naming a field more than once in a rule's `fields` doesn't make the rule itself likelier.
- Text is matched exactly: case matters, and so does how an accent is encoded. That goes for a table's pieces, choices, the characters that stand for themselves in a mask or a layout, and the names of fields and rules.
- A character is what a person sees as one, so a typo never splits an emoji or parts a letter from its accent. A loose accent or half of a flag is a character too, and may join the one that a typo puts next to it. Half a flag that lands before a whole one takes its first half.
- Words are parted by any of Unicode's white space, such as a tab or a no-break space. The pieces of a table's group are parted only by ASCII's, so any other can be a piece.
- An empty piece in a table matches every gap between characters, and an empty alternative deletes its piece.
- A keyboard table has both cases, whichever its rows are written in, by Unicode's default rules. A key with no case, such as 1, is mistaken for its neighbors as they're written.
- Each character in a keyboard's row is a key, with its accents, and so is a space, so don't indent the rows. A sign that belongs to one script, such as a Thai or Hindi vowel, takes a key's place of its own in its row.
- `:omit` and `:repeat` treat a run of equal characters as one place. `:omit` never removes a value's only character. `:repeat` makes a value exactly one character longer, so it passes over a character that would join its own copy, such as a loose accent or the त् of जगत्.
- `:swap_fields` can move a value into an empty field, but not into one that the record lacks, and it never swaps a field with itself.
- `:swap_day_and_month` needs a date that fits its format, range and all, even if the rule ignores formats. Then only the result needn't fit.
- Each `:wrong_choice` that's allowed is equally likely, however often it's listed. One only empties a field whose list has the empty value.
- A real date is in the years 1 to 9999. A plan with a bound outside them is refused, and the year 0000 never fits.
- A misfit is listed once, however many duplicates its record has, and even if a mistake then mends it.
- Two clean records that are equal still have separate groups.
- With no records, the whole budget and all the duplicates are short.
- A choice among n things takes one random number modulo n, and a choice of one takes none. For a rule, n is the sum of the weights. A shuffle takes about one number for each record.
- A record, rule, field or slip that turns out to offer nothing has still used its number, and so has a duplicate that's drawn for a first mistake and turns out to have its least. A search that's passed over, since it's known to find nothing, uses up the numbers that it would have drawn.
- Dice go on from where the last call left them. Only a seed's low 64 bits count.
