# Notes

## Open questions about the spec
None.

## Rules that must always hold
1. Writing a field, changing a union's member or copying a record never raises an alarm. That holds whether a tagged union's member changes by a switch, a write or a copy.
2. While the tags are as the package left them, every guard byte that has changed is reported at its exact offset, and no other byte is.
3. My record is never larger than its budget.
4. Every array either has a guard right after it, whenever its member is active, or is listed as unguarded.
5. Guards never change my data: fields keep their values, order and alignment, and records with the same fields compare equal wherever they are.
6. Padding is used before the record grows, and the riskiest arrays get the budget first.
7. Writing a field, switching a member or copying a record never hides damage that has already been done to a live record.
8. The more guard bytes a raw copy from a record at another offset covers, the surer it is to be caught, wherever they lie. README.md gives the odds.
9. A refusal says why, changes nothing, and isn't a panic.
10. Shapes without a tagged union keep the layouts, guard values, answers, speed and proofs that they had before there were any, apart from rule 15 and the refusal of an empty name.
11. A tag means the member that has its number, to every call alike.
12. Members' numbers never change a size, an offset, a score or which arrays are guarded, and a large number takes no more memory than a small one.
13. A shape that gives no numbers keeps the answers and speed that it had before it could give any, apart from rule 15 and the refusal of an empty name.
14. However much damage there is, every changed guard byte and every bad tag is reported, at its exact offset.
15. Every report, for every shape, names from one to eight suspects, likeliest first and none twice, and says so exactly when it left some out.
16. The memory that a scan takes grows with the damage that it reports, and not with the intact records that it passes.

## Other rules
- The budget is the record's whole size, padding included. A budget below the record's plain C size is refused.
- A guard's position is both its place in the record and the record's place in memory. So a "record copy" is one of the package's copies, and a raw copy to another offset counts as damage, by the odds of rule 8.
- A move erases any damage at its target.
- A plain union has no active member. Its guards are the bytes that no member uses, and comparisons see what an earlier member left.
- An array inside a plain union buys the guard after the union at its own rank, even if it's still listed as unguarded. That can leave a less risky array with none.
- Two damaged one-byte guards in a row are taken for one overrun, and the nearer array is still named after its origin. README.md must give this limit where it describes a scan.
- Arrays with equal scores are served in the order that they were declared.
- Every array is a risk, including each row of an array of arrays. A guard between rows or elements changes the array's stride, and is given to all of them or to none.
- A fixed record or a union at the top level may still grow by a guard at its end. A budget of its plain size prevents that.
- A damaged guard's suspects are, in order: the origin of an overrun that seems to have come through the guard before, the arrays right before the guard, unguarded arrays further back, and the scalar right before it. Only records in the same scan are named. An underrun or a stray write is reported at its offset too, but is blamed as if it were an overrun.
- Within each of those two groups of arrays, the riskiest comes first, then the one that ends last, and then the one that was declared first.
- A path in a given record is named where it first comes in that order. A repeat doesn't count toward the eight, or as a suspect that was left out.
- Of an array's instances between two guards, only the last is named as a suspect.
- A value that's shorter than its field is followed by zeros. So a tag that it leaves out holds 0, and the write is refused if no member has that number.
- A shape is refused if a record or an array is empty, a name is empty, repeated or has one of `. [ ]`, or an alignment isn't a power of two. So there are no flexible array members or anonymous fields.
- The refusal of an empty name comes before any other flaw of that field or inside it, and after those of earlier fields.
- A tagged union is refused if its tag isn't 1, 2 or 4 bytes, or if it's anywhere inside a plain union.
- A member with no number of its own has one more than the member before it, or 0 if it's the first.
- A shape is refused if a member's number is negative, too large for its tag or that of an earlier member of its union, or if anything else has a number. The refusal names the first such member in declared order, where a member comes before those inside it.
- A union that gives no numbers, and has more members than its tag can name, is itself what the refusal names.
- A new record, and a member that's started afresh, have the first declared member of each union active, whatever its number.
- An overrun that crosses a tagged union on its way out of a fixed record is credited with the padding of the member that has the least.
- Asking which member is active is refused as a read is: inside an inactive member, or if the tag names none.
- Inside a union whose tag names no member, other tags mean nothing, and their unions are plain too.
- A bad tag also refuses a switch of a union around it, and a copy of its record onto itself.
- A bad tag is blamed like a guard of its own whose bytes have all changed. If that gives no suspect, it has those of the guard right before it in its record, or else its own union is named.
- Where a tag is a suspect, it goes by its union's path.
- `compare` orders tags by their bytes, like any other field, and not by their numbers.
- A tag that's overwritten with another member's number is believed. README.md must give this limit.
