# Reviews

## 2027-01-09, at 353b720
**No bug found.**

What I tried, through a caller in a project of its own:
- The ticket's seven cases.
- About 20,000 random shapes up to six levels deep, with every kind of record and union, raised alignments, numbered members, and tight and loose budgets. Plain sizes, alignments and a sample of offsets agreed with GCC's, and taking the numbers away changed no size or risk.
- Up to 40 random steps on each of those, against a model written for this review: writes, short writes, switches, copies, moves, comparisons, stray bytes and 57,000 overruns. Every answer and refusal agreed. Unless a tag was overwritten with another member's number, the first report always named the array that overran, or a later instance of it.
- Extreme sizes, alignments, budgets and numbers, malformed paths, names that aren't ASCII, and unions nested 400 deep. None panicked.
- Times for 65,536 numbered members, numbers that are multiples of 65,536, and scans of up to a million damaged guards. Each took under 3 s.
- One-byte guards at three seeds, three strides and seven distances, between records and between elements. Two matched about 1 time in 32, as README.md says.

### For the owner to decide
README.md or NOTES.md gives each of these rules, so none counts as a bug. Each could still hurt a user. The worst is first.

1. **A tag that's overwritten with another member's number is believed.** Take `{char name[8]; v}` with budget 24, where `v` has a 1-byte tag. Switch it to its second member, `int64 id`, write the bytes 1 to 8 there, and put `name`'s terminator at 8.
   - If the first member is a code pointer, the record is intact, and `id`'s bytes read as that pointer.
   - If it's `char text[4]`, a scan reports 20–23 and suspects only `v.text`, and not `name`. `arm` or a move then changes those four bytes of `id`, so mending the tag afterward doesn't bring the value back. README.md doesn't mention that loss.
2. **A copy of a damaged record is intact.** Take `{char user[16]; code_pointer on_close}` with budget 32, fill one record with `A`, and `copy_record` it over a sound one. The copy isn't refused, and the target is intact, with an `on_close` of eight `A`s. If the source is then freed without a scan, nothing reports the overrun.
3. **An array in a plain union can take the budget and stay unguarded.** Take `{untrusted union {char a[4]; int64 n} u; int64 id; char name[8]; code_pointer cb}` with budget 40. The eight spare bytes go after `u`, and both `u.a` and `name`, which is right before the code pointer, are listed as unguarded.
4. **Two off-by-ones are blamed on one record.** Take two records of `{char name[15]; int64 id}` with budget 24, and put zeros at 15 and 39. The second report names the record at 0 first, though the record at 24 overran.
5. **A tagged union beside a large array is slow to plan.** A million `{char; int32}` elements plan in 0.07 s. With a union of 200 members beside them, each with three strings, it takes 35 s. An array of 65,536 of those unions takes 6 s.

### What's called proved
In a shape with a tagged union, no claim ties the guards that a layout lists to the bytes that a scan checks, even outside the union. In a scratch copy I made such shapes check no guard at all. An overrun of an array that was listed as guarded went unseen, and all 322 claims were still proved. The tests did catch it. README.md gave this gap only for the members' own bytes, and now gives all of it.
