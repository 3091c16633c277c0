# Notes

## Rules that must always hold
1. Two systems never run at once if one writes what the other touches, unless their filters exclude each other.
2. The world and its entity numbers are the same on any number of threads.
3. A skipped system never holds up its successors.
4. A system that's ordered after another starts once that one has finished, and sees its creations and deletions.
5. A frame has no more sync stages than the declared order needs.
6. Every conflicting pair whose order was never specified is reported, and no other pair is.
7. A deleted entity's number never finds another entity.
