# Reviews

## 2027-01-06, of 31b7423
I found no bug. Two things are left for the owner to decide.

### For the owner to decide
1. **A bill of yields can take over a minute to plan, though every quantity in it is short.** Take levels of 1,000 parts, where each part has 10 random children in the next level, and ask for one of each top part. Each edge is `10000/n`, with a random n from 8,000 to 9,999, as when you allow for a yield such as 93.71%.

   | Levels | Edges | `plan` took |
   |-|-|-|
   | 8 | 70,000 | 8.5 s |
   | 12 | 110,000 | 35 s |
   | 16 | 150,000 | 84 s, in 1 GB |
   | 16, with each edge rounded to four decimals | 150,000 | 0.3 s |

   On a smaller bill of this kind, `schedule` took as long as `plan`, and yields in whole percents were quick. Decimals can be slow too, but only in a very deep bill: with two parts a level, each using both of the next at 1.03, 1.07, 0.51 or 0.49, 4,000 levels took 3 s and 8,000 took 19 s.

   README.md names this gap ("Where two long fractions meet…"), so I haven't counted it as a bug. But it doesn't say that ordinary sharing makes them meet, and rule 7 in NOTES.md promises that an edge with a short quantity costs only a few passes over a long total. Should such bills be faster, or should rule 7 make an exception, and README.md advise rounding yields?
2. **`Quantity(1).round_up(step)` panics if the step is zero,** as it may be after `Quantity.read("0")`. The function's `require` says so, but README.md doesn't, and `checked_div` and `set_batch_size` both refuse a zero without a panic. A plan or a schedule can't reach this. Is a line in README.md enough?

### What I tried
All of it went through a built program that imports the package, with Texts as parts.
- 6,000 random bills and requests, against a separate model in Python's exact fractions. Every line, row, order and `where_used` agreed, in the same order, and all 681 refused bills showed a real loop. They had repeated and zero edges, loose parts, numbers around 2^64 and 2^128, deliveries, batches, closed days, days at and beyond the limits, and refused calls among good ones.
- 123,000 texts, good and bad, through reading, printing, `to_fixed`, `to_int` and JSON, including long fractions with a known common factor. All agreed with Python. A decimal of a million digits printed back exactly, and took 14 s to read, which README.md warns of.
- Odd JSON numbers and strings, and edges and orders saved as JSON and read back.
- An empty bill, an unknown part in each of a request's five places, and changing a copy of a request. An importer can't build or edit a request or a quantity except by its calls.
- A chain of 100,000 parts with every day closed, a loop at the end of such a chain, 300,000 children of one part, 500,000 edges among 1,000 parts, one edge given 500,000 times, and a million demands for one part. No call took over a second, and adding all of those demands took 1.1 s.
