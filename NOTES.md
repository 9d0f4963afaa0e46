# Notes

## Open questions
- SPEC.md doesn't say what to do with demand, stock or a batch size for a part that's in no edge. It's refused, since a misspelled name would otherwise leave real stock unused without a word. A part that really stands alone can be named when the bill is made.
- SPEC.md doesn't say whether two edges between the same parent and child are a mistake. They add up, as when a recipe lists butter for the dough and again for the glaze.

## Rules that must always hold
1. Quantities are exact. Nothing overflows, and nothing is rounded except up to a batch.
2. A part's gross demand is what I asked for plus what each of its parents needs, and the parents that are listed account for all of it.
3. A part is settled after all of its parents, so its stock is counted once and it's rounded once, however many places use it.
4. I'm never left short, and never told to get a batch that I could do without.
5. A part that contains itself is refused, and I'm shown a loop that's really there. Nothing else is refused as a loop.
6. Asking where a part is used gives everything that contains it, and nothing else.
7. Sharing doesn't make it slow: the work follows the number of edges, and not the number of paths.
