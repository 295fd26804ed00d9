# Reviews

## 2027-01-09, at 353b720
**No bug found.**

What I tried, through a caller in a project of its own:
- The ticket's seven cases.
- About 20,000 random shapes up to six levels deep, with every kind of record and union, raised alignments, numbered members, and tight and loose budgets. Plain sizes, alignments and a sample of offsets agreed with GCC's, and taking the numbers away changed no size or risk.
- Up to 40 random steps on each of those, against a model written for this review: writes, short writes, switches, copies, moves, comparisons, stray bytes and 57,000 overruns. Every answer and refusal agreed. Unless a tag was overwritten with another member's number, the first report always named the array that overran, or a later instance of it.
- Extreme sizes, alignments, budgets and numbers, malformed paths, names that aren't ASCII, and unions nested 400 deep. None panicked.
- Times for 65,536 numbered members, numbers that are multiples of 65,536, and scans of up to a million damaged guards. Each took under 3 s.
- One-byte guards at three seeds, three strides and seven distances, between records and between elements. Two matched about 1 time in 32, as README.md says.

### For the owner to decide
README.md or NOTES.md gives each of these rules, so none counts as a bug. Each could still hurt a user. The worst is first.

1. **A tag that's overwritten with another member's number is believed.** Take `{char name[8]; v}` with budget 24, where `v` has a 1-byte tag. Switch it to its second member, `int64 id`, write the bytes 1 to 8 there, and put `name`'s terminator at 8.
   - If the first member is a code pointer, the record is intact, and `id`'s bytes read as that pointer.
   - If it's `char text[4]`, a scan reports 20–23 and suspects only `v.text`, and not `name`. `arm` or a move then changes those four bytes of `id`, so mending the tag afterward doesn't bring the value back. README.md doesn't mention that loss.
2. **A copy of a damaged record is intact.** Take `{char user[16]; code_pointer on_close}` with budget 32, fill one record with `A`, and `copy_record` it over a sound one. The copy isn't refused, and the target is intact, with an `on_close` of eight `A`s. If the source is then freed without a scan, nothing reports the overrun.
3. **An array in a plain union can take the budget and stay unguarded.** Take `{untrusted union {char a[4]; int64 n} u; int64 id; char name[8]; code_pointer cb}` with budget 40. The eight spare bytes go after `u`, and both `u.a` and `name`, which is right before the code pointer, are listed as unguarded.
4. **Two off-by-ones are blamed on one record.** Take two records of `{char name[15]; int64 id}` with budget 24, and put zeros at 15 and 39. The second report names the record at 0 first, though the record at 24 overran.
5. **A tagged union beside a large array is slow to plan.** A million `{char; int32}` elements plan in 0.07 s. With a union of 200 members beside them, each with three strings, it takes 35 s. An array of 65,536 of those unions takes 6 s.

### What's called proved
In a shape with a tagged union, no claim ties the guards that a layout lists to the bytes that a scan checks, even outside the union. In a scratch copy I made such shapes check no guard at all. An overrun of an array that was listed as guarded went unseen, and all 322 claims were still proved. The tests did catch it. README.md gave this gap only for the members' own bytes, and now gives all of it.

## 2027-01-09, at 4be2bff
**No bug found.** This review looked where the one above didn't, again through a separate caller:
- How the budget is spent. I wrote a planner from README.md and NOTES.md, and ran 30,000 random shapes through both, each at two guard sizes. Every size, score, rank and guard width agreed. No array lost its padding, and a larger `guard_size` never cost one its guard.
- Rules 10 and 13 of NOTES.md, against the package as it was before tagged unions and before numbers. On 10,000 shapes each, the layouts, guard bytes, scans and comparisons were identical. Best times were within about 15%, on a noisy machine, and instruction counts for a tagged union were at most 2% higher.
- Memory that's wiped with zeros, 0xff or random bytes, in whole or in part, and scanned from its first record or a later one. In 1.7 million reports nothing panicked, and each had a suspect, with none outside its scan.
- The odds against a raw copy for one to six bytes, in a tagged union and between 400,000 seeds. They're as README.md says.
- Records past 4 GB, one layout shared by eight tasks, and a caller's `stet release`. All worked.

### For the owner to decide
None of these is a wrong answer by README.md or NOTES.md, but each could hurt a user. The worst is first.

1. **An off-by-one in a guarded array of records can go unseen.** Take `{{int64 id; int64 value} items[4]; code_pointer cb}` with budget 4,096. `items` is "guarded by inserted bytes", at 64–71. A write to `items[4].value` jumps that guard and replaces all of `cb`, and the record is intact. README.md warns of jumps, but suggests a larger `guard_size` only for binary data. One of 16, the element's size, catches this.
2. **A scan of wiped memory can need 470 times that memory.** Take a union with a 1-byte tag and 200 members, each `{char from[16]; char to[16]; char text[24]}`, with budget 64. Fill 300,000 of them, which is 18 MB, with 0xff. The scan takes 25 s and 8.5 GB, and names about 600 suspects for each record, since its tag is bad. At that rate a million records would need 28 GB.
3. **One changed byte can cost a scan 2 GB.** Take a union with a 1-byte tag and the members `char text[15]` and `int8 flag`, with budget 16, so that a `text` has no guard. Initialize 256 MB of them, and switch the last to `flag`. A scan takes 0.4 s. Zero the byte after that `flag`, and it takes 5 s and 2 GB more, for one report with two suspects.
4. **Damage is slow to report in a very wide record.** With every guard changed, 16 MB of records of 10 `char[15]` fields scan in 0.2 s, and 16 MB of records of 10,000 take 15 s. 80 MB of those take 53 s.
5. **A move changes what a damaged guard holds.** Take `{char name[8]; int64 n}` with budget 24, put 12 `A`s at 0, and move it to 24. The offsets are right, but the bytes `found` are 9, 105, 25 and 89, so they no longer show what overran.

Two small things:
- A suspect can be named twice. Take a union with a 1-byte tag and the members `int32 n` and `char c`, with budget 8, and put `A` at 0 and 1. The second report ends "an overrun of the record at 0, or the record at 0".
- Planning takes README.md's 64 bytes for each guard only if guards are narrow. A million `char[8]` rows with a `guard_size` of 100 take 338 MB.
