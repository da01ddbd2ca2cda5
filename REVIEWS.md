# Reviews

## 2027-01-07, of 1131e19
One bug, which is about speed. No wrong record, answer or group, and no panic.

### Bugs
**1. Text that's at its length limit takes minutes, ten times what README.md allows.**

Input: 200 records, each with the `name` "Иванов" and a `note` that was cut off at 4,000 characters, as a database column does. The note is "Клиент звонил по поводу счета и просил перезвонить в понедельник. ", with its last space, over and over. Its format is `Format.length(4000)`. The one rule is `:stray(Confusions.of_keyboard(["йцукенгшщзхъ", "фывапролджэ", "ячсмитьбю"]))`, the budget is 400, and the seed is 1.

Right answer: 400 mistakes in the names, within seconds. With `Format.length(4100)`, the same plan takes 0.2 seconds. README.md does warn of a cost here, but says that finding that nothing fits takes "under a millisecond at 250 characters, but up to half a second at 10,000".

What it did: it spent the budget, but took **167 seconds**, as built by `stet build`. Other runs:

| Change to that input | Time |
|-|-|
| One record, with just a note at a limit of 10,000, and a budget of 1 | 4.7 s, where README.md says up to 0.5 s |
| The same at 250 characters | 3 ms, where it says under 1 ms |
| Rules for `:confuse`, `:omit` and `:transpose` as well | 37 s, or 0.06 s with a limit of 4,100 |
| English text and keyboard | 24 s, or 0.14 s with a limit of 4,100 |
| 10,000 records at a limit of 255, and a budget of 30,000 | 49 s, or 0.9 s with no format |

### For the owner to decide
These follow from README.md or NOTES.md, so they aren't counted as bugs, but each could mislead a user. Unless it says otherwise, a run has 5,000 records of two six-letter names, 5,000 duplicates, and rules of equal weight for keyboard typos, omissions and transpositions.
- **A budget that's too small for the least brings exact copies back, with no shortfall.** With spared originals and a budget of 10,000, a least of 2 left none, but a least of 3 left 492, among 2,915 listed duplicates. This is an open question in NOTES.md.
- **A least above `max_mistakes_per_record` isn't refused.** With 3 and 2, all 5,000 duplicates were listed, which leaves none to score. This is the other open question.
- **A duplicate that isn't listed can still equal another record of its group,** so any tool finds that pair. With a blank and a swap rule added, spared originals, a least of 1 and a budget of 5,000, 345 did.
- **Blanks can wipe a duplicate out, and it still counts as having its least.** With a blank rule added, spared originals, a least of 3 and a budget of 20,000, 1,186 unlisted duplicates ended up wholly empty, so no tool could match them. Another 322 ran out before their least.
- **A table never matches a Hindi letter that carries a vowel sign, or the sign.** A Hindi keyboard made no `:confuse` mistake in सीता, प्रिया or दिल्ली, and nor did the group "ि ी". NOTES.md says that such a vowel is a key of its own, which suggests that it can be mistyped.
- **A list of numbers whose low bits are zero skews the result without a word,** though it has the "32 bits or more" that README.md asks for. With Python's `int(random() * 2**64)`, 1,024 records, no duplicates or shuffle, and rules to repeat and to transpose, all 1,000 mistakes were repeats in one record. With 1,000 records, only 125 were hit.
- **A rule that can never apply is passed over without a word.** `:swap_day_and_month` and `:wrong_choice`, at weight 100 in a plan with no formats, left all 1,000 mistakes to a rule of weight 1.
- **`undo` takes another record's blanks,** and gives a record that never existed: in README.md's example, Zoë Olsen.

### What was tried
All of it went through a caller in another project, which used `stet add`.
- 60,000 random plans, with 109,000 mistakes, against a separate model in Python. They mixed every kind, format, field state, dependency, limit and least, up to 2^56, with missing fields and odd text: flags, joined emoji, loose accents, Hindi, Thai, NUL and CR LF. The model checked that each mistake was allowed, that no shortfall or short duplicate was needless, and the groups, misfits and list. Each result was also saved as JSON, read back and undone. All agreed.
- README.md's example, which prints what it shows, and faulty layouts, bounds and masks, which are refused by their field's name.
- Large inputs: a million records with a least of 4 (8 s), a least of 10,000 (0.9 s), 1,000 rules on sparse records (2.7 s), and a table of 200,000 pairs.

## 2027-01-07, second review, of b6623b7
Four bugs: three about speed, and a small one about masks. No wrong edit, group or shortfall, and no panic. The code hasn't changed since the review above, so its bug is still open.

### Bugs
The times are for `corrupt` alone, as built by `stet build`, with seed 1, no shuffle and rules of weight 1. Each of the slow runs did spend its budget. README.md's figure to compare them with is three million mistakes in 9 seconds.

**1. A table that inserts a word from a dictionary takes minutes, and gigabytes.**

Input: 1,000 records, whose `address` is "N Station Road, Little Walden, Essex" for N from 0 to 999. The one rule is `:confuse(table)`, where the table has `add("", "wordN")` for N from 0 to 49,999. The budget is 3,000.

Right answer: 3,000 inserted words, within seconds. NOTES.md allows an empty piece, a test in core/confusions.tests builds such a table with 300,000 words, and README.md names no cost for a table's size. With 26 words, the plan takes 0.03 seconds.

What it did: it took **269 seconds**. With the same table, a single mistake in a value of 1,000 characters took 4.8 seconds and **3.5 GB**.

**2. Wide records take minutes.**

Input: 100 records of 20,000 fields, as in a table of gene readings. Field "geneJ" of record I holds 100 + (I + J) % 900, followed by ".25". The rules are `:transpose` and `:omit`, with no formats, and the budget is 200,000, which is a tenth of the values.

Right answer: 200,000 mistakes within seconds. As many values and mistakes in 10,000 records of 200 fields take 2.7 seconds. README.md only warns of many fields for swaps that can't be made.

What it did: it took **227 seconds**.

**3. A survey whose fields are all choices takes over a minute, if the plan has typo rules too.**

Input: 10,000 records of 100 fields. Each field has a `Format.choice` of "Strongly disagree", "Somewhat disagree", "Neither agree nor disagree", "Somewhat agree" and "Strongly agree", and field J of record I holds choice (I + J) % 5. The rules are `:confuse` and `:stray` with README.md's keyboard, `:omit`, `:transpose` and `:wrong_choice`. The budget is 100,000.

Right answer: 100,000 wrong choices within seconds. That takes 0.5 seconds with the last rule alone, and the five rules take 0.8 seconds with no formats. README.md says that a rule has to try everything to find that nothing fits, but only warns of long values and of swaps. Unlike those in the first review's bug, these values are short, and have no length limit.

What it did: it took **82 seconds**.

**4. In a mask, a `#` before Persian's half-space isn't a digit.**

Input: one record with the value `"12\u{200c}ام"` (12th), whose format is `Format.masks(["##\u{200c}ام"])`. The one rule is `:transpose`, and the budget is 1.

Right answer: no misfit, and the value becomes `"21\u{200c}ام"`. README.md says that `#` is a digit. NOTES.md only excepts one with an accent on it, and U+200C is an invisible separator.

What it did: it listed the value as a misfit, made no mistake, and gave a shortfall of 1. The value `"1#\u{200c}ام"` does fit. A `#` after the Arabic number sign, U+0600, isn't a digit either.

### For the owner to decide
These follow from README.md, NOTES.md or a comment in the code, so they aren't counted as bugs, but each could mislead a user.
- **A mistake can turn a duplicate into an exact copy of a record in another group,** and nothing lists it, so even a perfect tool is marked wrong. Take 5,000 invoices of one company, numbered from 10000 with the mask `#####`, and rules for keyboard typos and transpositions. With 5,000 duplicates, spared originals, a least of 1 and a budget of 5,000, that happened to 1,798.
- **A Turkish keyboard gives wrong neighbors, which `add` can't take away,** though NOTES.md offers it as the cure. With the rows "qwertyuıopğü", "asdfghjklşi" and "zxcvbnmöç", I is mistaken for Ğ, Ü and Ş, which it doesn't touch. With the rows in capitals, i is mistaken for u, o, j and k.
- **README.md doesn't say that each row of a keyboard is taken to start half a key to the right of the last.** With a German bottom row, "<yxcvbnm,.-", y is mistaken for d and never for a. On a number pad, 5 is mistaken for 9 and 1, but not for 7 or 3.
- **Tables miss more than Hindi.** A Korean keyboard made no `:confuse` mistake in 김민준, nor a Thai one in กี่. A table that drops the half-space of می‌خواهم, or turns it into a space, never matched.
- **A table draws among all its slips, and not "a place" first,** so a piece with many alternatives crowds out the rest. In "sq", a keyboard hit s three times as often as q. With three look-alikes for "Olsen", and any of 26 letters for a gap, 98% of the mistakes were insertions.
- **32-bit numbers bend very large weights,** though README.md says that 32 bits are enough. Two rules of weight 3,000,000,000 got 70% and 30%. With both at the largest weight, the second was never drawn in 10,000 mistakes.
- **Records that are `==` give other results if their fields are in another order.** With the same seed, 797 of 1,000 came out differently. README.md names this only under "What's proved", and rule 6 in NOTES.md doesn't.
- **Padding takes mistakes that any tool trims away.** With "Ann" padded to 20 characters, and rules to omit and to repeat, 334 of 1,000 mistakes only changed the spaces.
- **A second call can undo the first one's mistakes.** After two passes over 1,000 records of "Ann" and "Lee", each with one transposition or swap of fields for each record, 300 were clean again.

### What was tried
All of it went through a caller in another project, which used `stet add`.
- The odds. For 1,000 small random plans, a model in Python worked out the exact chance of every result, and each plan was run with 10,000 seeds. They mixed every kind but the swap of day and month, weighted fields, field states, dependencies, choices, lengths, limits and a least, with no shuffle. No impossible result came up, and the counts were as close as chance predicts.
- Rules 11 and 14, against the package as it was before formats (cb1791d) and before the least (4bca1dc). Each got 30,000 random plans, with seeds and with lists of numbers, some of which ran out. Every result was the same, and three large plans were as fast.
- Ten real keyboard layouts, date layouts from several countries, whole numbers at the ends of Int, and swaps until none is left in records of 500 and 1,000 fields.
- Two sources in one list: a million records that lack the 100 fields that 20 rules name, and 1,000 that have them. That took 56 seconds, or 17 with the 1,000 first.
- `stet release`, in a copy, which passes.
