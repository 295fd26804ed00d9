# Notes

## Open questions about the spec
None.

## Rules that must always hold
1. Writing a field, changing a union's member or copying a record never raises an alarm, and never hides damage that has already been done to a live record. That holds whether a tagged union's member changes by a switch, a write or a copy.
2. However much damage there is, every changed guard byte and every bad tag is reported at its exact offset. While the tags are as the package left them, no other byte is reported.
3. My record is never larger than its budget.
4. Every array either has a guard right after it, whenever its member is active, or is listed as unguarded.
5. Guards never change my data: fields keep their values, order and alignment, and records with the same fields compare equal wherever they are.
6. Padding is used before the record grows, and the riskiest arrays get the budget first.
7. The more guard bytes a raw copy from a record at another offset covers, the surer it is to be caught, wherever they lie. README.md gives the odds.
8. A refusal says why, changes nothing, and isn't a panic.
9. A tag means the member that has its number, to every call alike.
10. Members' numbers never change a size, an offset, a score or which arrays are guarded, and a large number takes no more memory than a small one.
11. Every report, for every shape, names from one to eight suspects, likeliest first and none twice, and says so exactly when it left some out.
12. The memory that a scan takes grows with the damage that it reports, and not with the intact records that it passes.

## Other rules
### Spending the budget
- Arrays with equal scores are served in the order that they were declared.
- Every array is a risk, including each row of an array of arrays. A guard between rows or elements changes the array's stride, and is given to all of them or to none.
- A fixed record or a union at the top level may still grow by a guard at its end. A budget of its plain size prevents that.
- An overrun that crosses a tagged union on its way out of a fixed record is credited with the padding of the member that has the least.

### Refused shapes
- A shape is refused if a record or an array is empty, a name is empty, repeated or has one of `. [ ]`, or an alignment isn't a power of two. So there are no flexible array members or anonymous fields.
- The refusal of an empty name comes before any other flaw of that field or inside it, and after those of earlier fields.
- Of several members with bad numbers, the refusal names the first in declared order, where a member comes before those inside it.
- A union that gives no numbers, and has more members than its tag can name, is itself what the refusal names.

### Suspects
- A damaged guard's suspects are, in order: the origin of an overrun that seems to have come through the guard before, the arrays right before the guard, unguarded arrays further back, and the scalar right before it. Only records in the same scan are named.
- Within each of those two groups of arrays, the riskiest comes first, then the one that ends last, and then the one that was declared first.
- A path in a given record is named where it first comes in that order. A repeat doesn't count toward the eight, or as a suspect that was left out.
- Of an array's instances between two guards, only the last is named as a suspect.
- An underrun or a stray write is reported at its offset too, but is blamed as if it were an overrun.
- README.md must say, where it describes a scan, that two damaged one-byte guards in a row are taken for one overrun.

### Damaged tags
- Inside a union whose tag names no member, other tags mean nothing, and their unions are plain too.
- A bad tag also refuses a switch of a union around it, and a copy of its record onto itself.
- A bad tag is blamed like a guard of its own whose bytes have all changed. If that gives no suspect, it has those of the guard right before it in its record, or else its own union is named.
- Where a tag is a suspect, it goes by its union's path.
- README.md must say that a tag that's overwritten with another member's number is believed.
