# Reviews

## 2027-01-07, of 1131e19
One bug, which is about speed. No wrong record, answer or group, and no panic.

### Bugs
**1. Text that's at its length limit takes minutes, ten times what README.md allows.**

Input: 200 records, each with the `name` "Иванов" and a `note` that was cut off at 4,000 characters, as a database column does. The note is "Клиент звонил по поводу счета и просил перезвонить в понедельник. ", with its last space, over and over. Its format is `Format.length(4000)`. The one rule is `:stray(Confusions.of_keyboard(["йцукенгшщзхъ", "фывапролджэ", "ячсмитьбю"]))`, the budget is 400, and the seed is 1.

Right answer: 400 mistakes in the names, within seconds. With `Format.length(4100)`, the same plan takes 0.2 seconds. README.md does warn of a cost here, but says that finding that nothing fits takes "under a millisecond at 250 characters, but up to half a second at 10,000".

What it did: it spent the budget, but took **167 seconds**, as built by `stet build`. Other runs:

| Change to that input | Time |
|-|-|
| One record, with just a note at a limit of 10,000, and a budget of 1 | 4.7 s, where README.md says up to 0.5 s |
| The same at 250 characters | 3 ms, where it says under 1 ms |
| Rules for `:confuse`, `:omit` and `:transpose` as well | 37 s, or 0.06 s with a limit of 4,100 |
| English text and keyboard | 24 s, or 0.14 s with a limit of 4,100 |
| 10,000 records at a limit of 255, and a budget of 30,000 | 49 s, or 0.9 s with no format |

### For the owner to decide
These follow from README.md or NOTES.md, so they aren't counted as bugs, but each could mislead a user. Unless it says otherwise, a run has 5,000 records of two six-letter names, 5,000 duplicates, and rules of equal weight for keyboard typos, omissions and transpositions.
- **A budget that's too small for the least brings exact copies back, with no shortfall.** With spared originals and a budget of 10,000, a least of 2 left none, but a least of 3 left 492, among 2,915 listed duplicates. This is an open question in NOTES.md.
- **A least above `max_mistakes_per_record` isn't refused.** With 3 and 2, all 5,000 duplicates were listed, which leaves none to score. This is the other open question.
- **A duplicate that isn't listed can still equal another record of its group,** so any tool finds that pair. With a blank and a swap rule added, spared originals, a least of 1 and a budget of 5,000, 345 did.
- **Blanks can wipe a duplicate out, and it still counts as having its least.** With a blank rule added, spared originals, a least of 3 and a budget of 20,000, 1,186 unlisted duplicates ended up wholly empty, so no tool could match them. Another 322 ran out before their least.
- **A table never matches a Hindi letter that carries a vowel sign, or the sign.** A Hindi keyboard made no `:confuse` mistake in सीता, प्रिया or दिल्ली, and nor did the group "ि ी". NOTES.md says that such a vowel is a key of its own, which suggests that it can be mistyped.
- **A list of numbers whose low bits are zero skews the result without a word,** though it has the "32 bits or more" that README.md asks for. With Python's `int(random() * 2**64)`, 1,024 records, no duplicates or shuffle, and rules to repeat and to transpose, all 1,000 mistakes were repeats in one record. With 1,000 records, only 125 were hit.
- **A rule that can never apply is passed over without a word.** `:swap_day_and_month` and `:wrong_choice`, at weight 100 in a plan with no formats, left all 1,000 mistakes to a rule of weight 1.
- **`undo` takes another record's blanks,** and gives a record that never existed: in README.md's example, Zoë Olsen.

### What was tried
All of it went through a caller in another project, which used `stet add`.
- 60,000 random plans, with 109,000 mistakes, against a separate model in Python. They mixed every kind, format, field state, dependency, limit and least, up to 2^56, with missing fields and odd text: flags, joined emoji, loose accents, Hindi, Thai, NUL and CR LF. The model checked that each mistake was allowed, that no shortfall or short duplicate was needless, and the groups, misfits and list. Each result was also saved as JSON, read back and undone. All agreed.
- README.md's example, which prints what it shows, and faulty layouts, bounds and masks, which are refused by their field's name.
- Large inputs: a million records with a least of 4 (8 s), a least of 10,000 (0.9 s), 1,000 rules on sparse records (2.7 s), and a table of 200,000 pairs.
