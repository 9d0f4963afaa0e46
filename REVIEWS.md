# Reviews

## 2027-01-06, of 31b7423
I found no bug. Two things are left for the owner to decide.

### For the owner to decide
1. **A bill of yields can take over a minute to plan, though every quantity in it is short.** Take levels of 1,000 parts, where each part has 10 random children in the next level, and ask for one of each top part. Each edge is `10000/n`, with a random n from 8,000 to 9,999, as when you allow for a yield such as 93.71%.

   | Levels | Edges | `plan` took |
   |-|-|-|
   | 8 | 70,000 | 8.5 s |
   | 12 | 110,000 | 35 s |
   | 16 | 150,000 | 84 s, in 1 GB |
   | 16, with each edge rounded to four decimals | 150,000 | 0.3 s |

   On a smaller bill of this kind, `schedule` took as long as `plan`, and yields in whole percents were quick. Decimals can be slow too, but only in a very deep bill: with two parts a level, each using both of the next at 1.03, 1.07, 0.51 or 0.49, 4,000 levels took 3 s and 8,000 took 19 s.

   README.md names this gap ("Where two long fractions meet…"), so I haven't counted it as a bug. But it doesn't say that ordinary sharing makes them meet, and rule 7 in NOTES.md promises that an edge with a short quantity costs only a few passes over a long total. Should such bills be faster, or should rule 7 make an exception, and README.md advise rounding yields?
2. **`Quantity(1).round_up(step)` panics if the step is zero,** as it may be after `Quantity.read("0")`. The function's `require` says so, but README.md doesn't, and `checked_div` and `set_batch_size` both refuse a zero without a panic. A plan or a schedule can't reach this. Is a line in README.md enough?

### What I tried
All of it went through a built program that imports the package, with Texts as parts.
- 6,000 random bills and requests, against a separate model in Python's exact fractions. Every line, row, order and `where_used` agreed, in the same order, and all 681 refused bills showed a real loop. They had repeated and zero edges, loose parts, numbers around 2^64 and 2^128, deliveries, batches, closed days, days at and beyond the limits, and refused calls among good ones.
- 123,000 texts, good and bad, through reading, printing, `to_fixed`, `to_int` and JSON, including long fractions with a known common factor. All agreed with Python. A decimal of a million digits printed back exactly, and took 14 s to read, which README.md warns of.
- Odd JSON numbers and strings, and edges and orders saved as JSON and read back.
- An empty bill, an unknown part in each of a request's five places, and changing a copy of a request. An importer can't build or edit a request or a quantity except by its calls.
- A chain of 100,000 parts with every day closed, a loop at the end of such a chain, 300,000 children of one part, 500,000 edges among 1,000 parts, one edge given 500,000 times, and a million demands for one part. No call took over a second, and adding all of those demands took 1.1 s.

## 2027-01-06, of f0b2164
A second review of the same code, which looked where the first didn't. I found no bug. The slowness in the first review's question 1 reaches further than it says, so there are two more cases to weigh with it.

### For the owner to decide
Both fall under the gap that README.md names ("Where two long fractions meet…"), so I haven't counted them as bugs.

1. **A small bill of yields plans at once, but takes most of a minute to schedule for a year.** Take 7 levels of 200 parts, where each part has 5 children in the next level, which is 6,000 edges. Each edge is `10000/n`, with a random n from 8,000 to 9,999. Ask for 1 to 50 of each top part on each of 365 days, which gives 511,000 rows.

   | Edges | Batches | `plan` took | `schedule` took |
   |-|-|-|-|
   | Exact | None | 0.14 s | 43 s |
   | Exact | 5, on the last level | 0.13 s | 56 s |
   | Cut to four decimals | 5, on the last level | 0.01 s | 2.4 s |

   README.md's figure for schedules is two million rows in 3 s. Should this be faster, or should README.md advise rounding yields?
2. **Stock or a batch size can make a schedule of long decimals about ten times slower, even with no shared parts.** Take README.md's chain of 3,000 levels of 1.03, give its last part 1,000 children at 3 each, and ask for one of the top part on each of 50 days. That's 200,050 rows. `schedule` took 3.9 s, but 30 s with ample stock of those children, and 50 s with batches of 5 for them. `plan` took 0.1 s each time. Few real bills are that deep, and with 30 levels and batches it took 0.3 s. Should rule 7 in NOTES.md, which says that a schedule's work follows the edges and the rows, make an exception for long numbers?

### What I tried
All of it went through built programs that import the package.
- **Other kinds of part.** 300 random bills and requests, including 41 loops and 17 unknown parts, and one bill of 30,000 parts. I ran each with records, variants, tuples, lists, optionals, Decimals, Quantities written in two ways, long and empty Texts, and integers that differ only in their high bits. Every plan, schedule, `where_used` and refusal was the same as with plain Ints, and no kind took over twice as long.
- **Arithmetic, called directly.** 60,000 pairs of fractions that are hard on the unproved gcd, with 64-bit words of all ones or zeros, neighboring Fibonacci numbers, huge quotients and long common factors. `add`, `checked_sub`, `mul`, `checked_div`, `round_up`, `compare` and `==` all agreed with Python, in lowest terms.
- **JavaScript and WebAssembly builds.** Both gave the native answers for those 300 bills, 10,000 of those pairs, a loop of 500,001 parts, and a chain as long whose first order starts on day -5,000,010,000.
- **Reading and saving.** Odd quantities in CSV cells, a JSON number of 40,000 digits, and a whole plan and schedule through JSON and Stet's binary format. Saved bytes that were cut short were always refused, and damaged ones caused no panic. A saved batch size of zero is refused.
- **Calls.** The smallest and largest Ints as days and lead times, the part and number that each refusal names, adding a request's own demand to itself, and 200 tasks scheduling one bill and request.
- **Size.** A million orders with many ties came out in the promised order. Asking where each of 300,000 parts is used took 0.5 s in all. One part with 50,000 parents, all in different fractions and with demand over a year, took 15 s to schedule 2.3 million orders. Printing a decimal of 6,000 digits takes about 1 ms.
