# Notes

## Open questions about the spec
- **What does the budget count?** Taken as the number of mistakes in the whole data set. A swap of two fields is one mistake. Duplicates are asked for separately, and cost nothing.
- **How do mistakes "depend on one another"?** Taken both ways: a mistake works on what earlier ones left, and a rule's weight can depend on which rules have already hit the record.
- **Is a mistake that cancels an earlier one a real alteration?** Taken as no, since the answer sheet would list damage that nobody could find.

## Rules that must always hold
1. Undoing a dirty record's listed edits gives me its original, exactly.
2. My protected fields never change.
3. Every listed mistake really altered a value, and a record with listed mistakes really differs from its original.
4. The mistakes made and the shortfall add up to my budget, and there's a shortfall only when no more mistakes could be made.
5. The groups are true: each dirty record is in the group of the record that it came from, and in no other, and none of my records is lost.
6. The same records, plan and random numbers give me the same result.
