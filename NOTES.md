# Notes

## Open questions about the spec
- **Should a guard inside a union follow the active member?** Here it doesn't. A guard is a byte that no member uses, so any code may change members without telling the package. The price is that an array whose next byte belongs to another member can't have its own guard. It's listed as unguarded, and the union gets a guard after it if its own padding isn't enough and the budget allows. That guard is bought at the array's own rank, so it can leave a less risky array with none.
- **Is the budget the record's whole size, or the bytes that may be added?** Here it's the whole size, padding included. A budget below the record's plain C size is refused.
- **Is a guard's "position" within the record or within memory?** Here it's both. So a raw byte copy of a whole record to another offset usually counts as damage, and a "record copy" is one of the package's copies.
- **Should comparisons ignore what a union's earlier member left?** Here they don't, since the package doesn't know which member is active. So two records that were given the same short member can differ. Writing a member could zero the rest of its union instead, but then a partial write couldn't be read through a larger member.
- **Are two damaged one-byte guards in a row one overrun, or two?** The bytes can't tell, and here they're taken for one. So if the same off-by-one bug hits every record, each report names the first record's array first, and its own second. A `guard_size` of 2 tells the two cases apart.

## Rules that must always hold
1. Writing a field, changing a union's member or copying a record never raises an alarm.
2. Every guard byte that has changed is reported at its exact offset, and no other byte is.
3. My record is never larger than its budget.
4. Every array either has a guard right after it or is listed as unguarded.
5. Guards never change my data: fields keep their values, order and alignment, and records with the same fields compare equal wherever they are.
6. Padding is used before the record grows, and the riskiest arrays get the budget first.
7. Writing a field or copying a record never hides damage that has already been done to a live record.
8. The more guard bytes a raw copy from a record at another offset covers, the surer it is to be caught, wherever they lie. README.md gives the odds.

## Other rules
- Arrays with equal scores are served in the order that they were declared.
- Every array is a risk, including each row of an array of arrays. A guard between rows or elements changes the array's stride, and is given to all of them or to none.
- A fixed record or a union at the top level may still grow by a guard at its end. A budget of its plain size prevents that.
- A damaged guard's suspects are, in order: the origin of an overrun that seems to have come through the guard before, the arrays right before the guard, unguarded arrays further back, and the scalar right before it. Only records in the same scan are named. An underrun or a stray write is reported at its offset too, but is blamed as if it were an overrun.
- Of an array's instances between two guards, only the last is named as a suspect.
- A value that's shorter than its field is followed by zeros.
- A shape is refused if a record or an array is empty, a name is empty, repeated or has one of `. [ ]`, or an alignment isn't a power of two. So there are no flexible array members or anonymous fields.
