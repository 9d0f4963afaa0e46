# Notes

## Open questions
None.

## Rules that must always hold
1. Quantities are exact, and in lowest terms. Nothing overflows, nothing is refused for its length, and nothing is rounded except up to a batch.
2. A part's gross demand is what I asked for plus what each of its parents needs, and the parents that are listed account for all of it. In a schedule, that holds for each day.
3. A part is settled after all of its parents, so its stock is counted once, however many places use it. It's rounded once in a plan, and at most once a day in a schedule.
4. I'm never left short, and never told to get a batch that I could do without. In a schedule I'm never short on any day, and no batch is ordered that could have waited a day.
5. A part that contains itself is refused, and I'm shown a loop that's really there. Nothing else is refused as a loop.
6. Asking where a part is used gives everything that contains it, and nothing else.
7. Sharing doesn't make it slow: the work follows the number of edges, and not the number of paths. A schedule's work follows the edges and the rows, and not the empty days, whether they're open or closed. An edge with a short quantity costs no more than a few passes over the digits of a long total. There's one exception: where two long numbers meet, at a shared part or in what's carried from day to day, that step's time may grow with the square of their length.
8. A quantity that's written with an exponent is exactly equal to the same quantity written out in full.
9. Whatever is printed reads back, and a text that has ever been read keeps giving the same quantity.
10. A short text can't make reading slow, or make it panic.
11. Without deliveries, dates never change how much: a part's orders add up to exactly what the plan says to get.
12. No order starts on a closed day.
13. An order starts on the last open day that leaves it its whole lead time. With no closed days, that's exactly one lead time before it's due.
14. `checked_round_up` never panics, and gives none just when the step is zero. Otherwise it gives what `round_up` does.

## Other rules
- Demand, stock, a batch size, a lead time or a delivery for a part that isn't in the bill is refused by both the plan and the schedule, even if it's zero, since a misspelled name would otherwise leave real stock unused without a word. A part that really stands alone can be named when the bill is made.
- Edges with the same parent and child add up, as when a recipe lists butter for the dough and again for the glaze.
- An edge may have a quantity of zero. It passes no demand down, but still counts as a use, and can still close a loop.
- A loop anywhere refuses the whole bill, even if no request would reach it. If there are several, one is reported, and it may not be the shortest.
- Stock is netted off a part that's requested directly, too.
- A bill and a plan list parts in the order that the edges first mention them, and then the loose parts, except that a part's parents are moved ahead of it. Those keep the order of their first mention too, each with its own parents moved ahead of it.
- A part's direct parents, and their contributions, are listed in the order of their first edges to it.
- `where_used` lists a part before its own parents, and doesn't list the part that was asked about.
- A new batch size or lead time for a part replaces the earlier one.
- A day that I give or close is from -10,000 to 10,000, and a lead time is from 0 to 10,000. Anything else is refused, even with a quantity of zero, and leaves the request as it was. The days that a schedule works out may go beyond those limits.
- A day is closed for all parts, and closing it twice is the same as closing it once. Every other day is open, even beyond the limits.
- A lead time counts every day, open or closed. Demand and orders may be due on a closed day, and a delivery may arrive on one.
- Demand with no day is due on day 0. Demand for the same part and day adds up, and so do deliveries.
- A plan counts all demand whatever its day, and leaves out lead times, deliveries and closed days.
- Stock can be used on any day, even before day 0. A delivery can be used from the day that it arrives, and never earlier. It isn't rounded, and passes no demand down.
- What a day lacks is ordered to be due that day, in one order of whole batches that starts one lead time earlier, or if that day is closed, on the nearest open day before it. Its parts are needed on the day that it really starts.
- A part's orders that start on the same day stay separate, each with its own due day. In a child's row, that parent has one contribution for all of them together.
- An order that starts before day 0 is marked late, and is neither put off nor dropped.
- A part has a row just for each day on which its gross demand or its deliveries are above zero, earliest first.
- Orders are sorted by start day, then by the bill's order, and then by due day. None is for zero.
- A whole number or a decimal may be followed by `e` or `E`, an optional `+` or `-`, and the digits of an exponent from -400 to 400. Leading zeros in the exponent don't matter. A fraction takes no exponent, and nothing is printed with one.
- Any other exponent is refused as other bad text is, even after a zero. That's quick, however many digits it has.
- There's no limit on the digits before an exponent, or in a quantity that has none, so that whatever is printed reads back.
- JSON holds a quantity as its text, and may also give one as a number, with or without an exponent, but with no sign before it.
