# Notes

## Open questions about the spec
None.

## Rules that must always hold
1. Undoing a dirty record's listed edits gives me its original, exactly.
2. My protected fields never change.
3. Every listed mistake really altered a value, and a record with listed mistakes really differs from its original.
4. The mistakes made and the shortfall add up to my budget, and there's a shortfall only when no allowed mistake is left, however few of a value's slips would fit its format.
5. The groups are true: each dirty record is in the group of the record that it came from, and in no other. None of my records is lost, and each group has exactly one record that isn't a duplicate.
6. The same records, plan and random numbers give me the same result.
7. Originals that I spare never change, and no record gets more mistakes or duplicates than I allow.
8. A mistake keeps to its rule's kind, fields, field state and dependencies.
9. Mistakes and duplicates are spread over my whole data set: every record that can take one is equally likely to. The first mistakes are spread that way over the duplicates that have fewer than the least, and having had them makes a duplicate neither more nor less likely to get others.
10. Every value that a mistake writes fits its field's format, unless its rule ignores formats.
11. A plan without formats or a least gives the same records, answers and groups from the same random numbers as it did before there were formats, and as fast.
12. No original gets a mistake, and no duplicate gets more than the least, while a duplicate with fewer could still be given one.
13. The list of duplicates with fewer mistakes than the least has every one of them, and no other record.
14. A plan whose least is 0 gives the same records, answers and groups from the same random numbers as it did before there was a least, and as fast. The exception is a plan with a mask or a layout that was read otherwise before the rule about combining marks, below.
15. A faster search leaves every result as likely as it was, and makes no fast plan slower.

## Other rules that a user would notice
- The budget counts the mistakes in the whole data set. A swap of two fields is one mistake. Duplicates are asked for separately, and cost nothing.
- A duplicate's first mistakes are ordinary ones, and come out of the budget. One that runs out of allowed mistakes is kept with those that it could take, no other is drawn in its place, and what it couldn't use stays in the budget.
- A least above `max_mistakes_per_record` isn't refused, and the limit wins. Each duplicate stops at the limit, all of them are listed as having fewer than the least, and the rest of the budget goes to the originals, unless they're spared.
- A budget that's too small for every least is dealt by chance: each mistake goes to a random duplicate that still has fewer and can take one. So some may reach the least while others get none. Those left with fewer are listed, and there's no shortfall.
- The least counts listed mistakes, and only sets a duplicate apart from its clean record. It can still end up equal to another duplicate, or to an original that got the same mistakes.
- Mistakes depend on one another in two ways: a mistake works on what earlier ones left, and a rule's weight can depend on which rules have already hit the record.
- A mistake never brings back a value that its field has held. Any other counts, even if it hides an earlier one: Arne → Arnne → Anne → Ane lists three mistakes, two fields can be swapped back once each has a typo, and a blank wipes out earlier typos in its field.
- The budget can't be spent when the records, as they've ended up, can take no more. Mistakes aren't planned ahead, so an early blank can cause a shortfall that other random numbers would avoid.
- A rule that can never apply isn't refused. A swap with only one field, a rule whose fields are all protected, or an empty table just leaves its share to the other rules, without a word.
- An empty value never fits a required format, even if it's a listed choice or mask.
- Swapping day and month needs a date that fits its format, range and all, even if the rule ignores formats. Then only the result needn't fit.
- Each wrong choice that's allowed is equally likely, however often it's listed. One only empties a field whose list has the empty value.
- A misfit is listed once, however many duplicates its record has, and even if a mistake then mends it.
- Choices, and the characters that stand for themselves in a mask or a layout, match exact text, as a table does. A backslash in a layout stands for itself.
- A mask's `#`, `@` or backslash, or a layout's Y, M or D, stands for itself if a combining mark (Unicode's category M) comes straight after it, as in the keycap emoji #️⃣. Nothing else beside one changes its meaning, except a mask's backslash before it.
- A bound outside the years 1 to 9999 isn't a real date, so the plan is refused. The year 0000 never fits a date's format either.
- A character is what a person sees as one, so a typo never splits an emoji or parts a letter from its accent. A loose accent or half of a flag is a character too, and may join the one that a typo puts next to it. Half a flag that lands before a whole one takes its first half.
- Words are parted by any of Unicode's white space, such as a tab or a no-break space. The pieces of a table's group are parted only by ASCII's, so any other can be a piece.
- A table matches exact text: case matters, and so does how an accent is encoded. A keyboard table has both cases, whichever its rows are written in, by Unicode's default rules, so Turkish İ and ı need `add`. A key with no case, such as 1, is mistaken for its neighbors as they're written.
- Each character in a keyboard's row is a key, with its accents, and so is a space, so don't indent the rows. A sign that belongs to one script, such as a Thai or Hindi vowel, is a key of its own.
- The names of fields and rules match exactly too, so a dependency on "typo" isn't met by "typo again".
- An empty piece in a table matches every gap between characters, and an empty alternative deletes its piece.
- `:omit` never removes a value's only character.
- `:repeat` makes a value exactly one character longer, so it passes over a character that would join its own copy, such as a loose accent or the त् of जगत्.
- Omitting or repeating treats a run of equal characters as one place.
- `:swap_fields` can move a value into an empty field, but not into one that the record lacks.
- A field that's named more than once in a rule's `fields` is drawn that much more often, which is the way to weight a rule's fields. It doesn't make the rule itself likelier, and a field is never swapped with itself.
- With no records, the plan's field names aren't checked, those of its formats included, and the whole budget and all duplicates are short.
- Groups follow where a record came from. Two clean records that are equal still have separate groups.
- A choice among n things takes one random number modulo n, and a choice of one takes none. For a rule, n is the sum of the weights. A record, rule, field or place that turns out to offer nothing, or nothing that fits, has still used its number. So has a duplicate that's drawn for a first mistake and turns out to have its least. A shuffle takes about one for each record. A search that's passed over, since it's known to find nothing, uses up the numbers that it would have drawn. Dice go on from where the last call left them. Only a seed's low 64 bits count.
