# Notes

## Open questions about the spec
- **What does the budget count?** Taken as the number of mistakes in the whole data set. A swap of two fields is one mistake. Duplicates are asked for separately, and cost nothing.
- **How do mistakes "depend on one another"?** Taken both ways: a mistake works on what earlier ones left, and a rule's weight can depend on which rules have already hit the record.
- **Is a mistake that cancels an earlier one a real alteration?** Taken as no only if it brings back a value that the field has held. Otherwise it counts, so the answer sheet can list damage that nobody could find: Arne → Arnne → Anne → Ane lists three mistakes, two fields can be swapped back once each has a typo, and a blank wipes out earlier typos in its field. The alternative is to refuse those too, which would mean more shortfalls.
- **When can't the budget be spent?** Taken as when the records, as they've ended up, can take no more. Mistakes aren't planned ahead, so an early blank can cause a shortfall that other random numbers would avoid. The alternative is to hold blanks back until last, which would bend the weights.
- **Should a rule that can never apply be refused?** Taken as no. A swap with only one field, a rule whose fields are all protected, or an empty table just leaves its share to the other rules, without a word.

## Rules that must always hold
1. Undoing a dirty record's listed edits gives me its original, exactly.
2. My protected fields never change.
3. Every listed mistake really altered a value, and a record with listed mistakes really differs from its original.
4. The mistakes made and the shortfall add up to my budget, and there's a shortfall only when no more mistakes could be made.
5. The groups are true: each dirty record is in the group of the record that it came from, and in no other. None of my records is lost, and each group has exactly one record that isn't a duplicate.
6. The same records, plan and random numbers give me the same result.
7. Originals that I spare never change, and no record gets more mistakes or duplicates than I allow.
8. A mistake keeps to its rule's kind, fields, field state and dependencies.
9. Mistakes and duplicates are spread over my whole data set: every record that can take one is equally likely to.

## Other rules that a user would notice
- A character is what a person sees as one, so a typo never splits an emoji or parts a letter from its accent. A loose accent or half of a flag is a character too, and may join the one that a typo puts next to it. Half a flag that lands before a whole one takes its first half.
- Words are parted by any of Unicode's white space, such as a tab or a no-break space. The pieces of a table's group are parted only by ASCII's, so any other can be a piece.
- A table matches exact text: case matters, and so does how an accent is encoded. A keyboard table has both cases, whichever its rows are written in, by Unicode's default rules, so Turkish İ and ı need `add`. A key with no case, such as 1, is mistaken for its neighbors as they're written.
- Each character in a keyboard's row is a key, with its accents, and so is a space, so don't indent the rows. A sign that belongs to one script, such as a Thai or Hindi vowel, is a key of its own.
- The names of fields and rules match exactly too, so a dependency on "typo" isn't met by "typo again".
- An empty piece in a table matches every gap between characters, and an empty alternative deletes its piece.
- `:omit` never removes a value's only character.
- `:repeat` makes a value exactly one character longer, so it passes over a character that would join its own copy, such as a loose accent or the त् of जगत्.
- Omitting or repeating treats a run of equal characters as one place.
- `:swap_fields` can move a value into an empty field, but not into one that the record lacks.
- A field that's named more than once in a rule's `fields` is drawn that much more often, which is the way to weight a rule's fields. It doesn't make the rule itself likelier, and a field is never swapped with itself.
- With no records, the plan's field names aren't checked, and the whole budget and all duplicates are short.
- Groups follow where a record came from. Two clean records that are equal still have separate groups.
- A choice among n things takes one random number modulo n, and a choice of one takes none. For a rule, n is the sum of the weights. A record, rule, field or place that turns out to offer nothing has still used its number. A shuffle takes about one for each record. Dice go on from where the last call left them. Only a seed's low 64 bits count.
