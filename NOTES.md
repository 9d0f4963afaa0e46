# Notes

## Open questions
None.

## Rules that must always hold
1. Quantities are exact, and in lowest terms. Nothing overflows, nothing is refused for its length, and nothing is rounded except up to a batch.
2. A part's gross demand is what I asked for plus what each of its parents needs, and the parents that are listed account for all of it. In a schedule, that holds for each day.
3. A part is settled after all of its parents, so its stock is counted once, however many places use it. It's rounded once in a plan, and at most once a day in a schedule.
4. I'm never left short, and never told to get a batch that I could do without. In a schedule I'm never short on any day, and no batch is ordered that could have waited a day.
5. A part that contains itself is refused, and I'm shown a loop that's really there. Nothing else is refused as a loop.
6. Asking where a part is used gives everything that contains it, and nothing else.
7. Sharing doesn't make it slow: the work follows the number of edges, and not the number of paths. A schedule's work follows the edges and the rows, and not the empty days, whether they're open or closed. An edge with a short quantity costs no more than a few passes over the digits of a long total. There's one exception: where two long numbers meet, at a shared part or in what's carried from day to day, that step's time may grow with the square of their length.
8. A text always stands for the same quantity, whether it's written with an exponent or in full, and whatever is printed reads back.
9. A short text can't make reading slow, or make it panic.
10. Without deliveries, dates never change how much: a part's orders add up to exactly what the plan says to get.
11. An order starts on the last open day that leaves it its whole lead time, so it never starts on a closed day.
12. `checked_round_up` never panics. It gives none for a step of zero, and otherwise what `round_up` does.

## Other rules
- An unknown part, or a day beyond the limits, is refused even if its quantity or lead time is zero.
- An edge may have a quantity of zero. It passes no demand down, but still counts as a use, and can still close a loop.
- A loop anywhere refuses the whole bill, even if no request would reach it. If there are several, one is reported, and it may not be the shortest.
- A bill lists parts in the order that the edges first mention them, and then the loose parts, except that a part's parents are moved ahead of it. Those keep the order of their first mention too, each with its own parents moved ahead of it.
- A part's direct parents, and their contributions, are listed in the order of their first edges to it.
- A new batch size for a part replaces the earlier one.
- Leading zeros in an exponent don't matter, and one beyond the limits is refused even after a zero.
