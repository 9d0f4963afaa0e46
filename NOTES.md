# Notes

## Open questions
None.

## Rules that must always hold
1. Quantities are exact. Nothing overflows, and nothing is rounded except up to a batch.
2. A part's gross demand is what I asked for plus what each of its parents needs, and the parents that are listed account for all of it.
3. A part is settled after all of its parents, so its stock is counted once and it's rounded once, however many places use it.
4. I'm never left short, and never told to get a batch that I could do without.
5. A part that contains itself is refused, and I'm shown a loop that's really there. Nothing else is refused as a loop.
6. Asking where a part is used gives everything that contains it, and nothing else.
7. Sharing doesn't make it slow: the work follows the number of edges, and not the number of paths. An edge with a short quantity costs no more than a few passes over the digits of a long total.
8. A quantity that's written with an exponent is exactly equal to the same quantity written out in full.
9. Whatever is printed reads back, and a text that has ever been read keeps giving the same quantity.
10. A short text can't make reading slow, or make it panic.

## Other rules
- Demand, stock or a batch size for a part that isn't in the bill is refused, since a misspelled name would otherwise leave real stock unused without a word. A part that really stands alone can be named when the bill is made.
- Edges with the same parent and child add up, as when a recipe lists butter for the dough and again for the glaze.
- An edge may have a quantity of zero. It passes no demand down, but still counts as a use, and can still close a loop.
- A loop anywhere refuses the whole bill, even if no request would reach it. If there are several, one is reported, and it may not be the shortest.
- Stock is netted off a part that's requested directly, too.
- A bill and a plan list parts in the order that the edges first mention them, and then the loose parts, except that a part's parents are moved ahead of it. Those keep the order of their first mention too, each with its own parents moved ahead of it.
- A part's direct parents, and their contributions, are listed in the order of their first edges to it.
- `where_used` lists a part before its own parents, and doesn't list the part that was asked about.
- A new batch size for a part replaces the earlier one.
- A whole number or a decimal may be followed by `e` or `E`, an optional `+` or `-`, and the digits of an exponent from -400 to 400. Leading zeros in the exponent don't matter. A fraction takes no exponent, and nothing is printed with one.
- Any other exponent is refused as other bad text is, even after a zero. That's quick, however many digits it has.
- There's no limit on the digits before an exponent, or in a quantity that has none, so that whatever is printed reads back.
- JSON holds a quantity as its text, and may also give one as a number, with or without an exponent, but with no sign before it.
