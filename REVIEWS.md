# Reviews

## 2027-01-07, after `max_order` was added (fcdccbc)
**No bug was found.**

### What was tried
- **A separate model,** with its own grid, replay and rounding. The report, `--policies`, the trace
  and the exit code all matched it on 110,000 random products, and on 74,000 more in a build without
  AVX-512. Those mixed maximums, minimums, weekdays, varying delays, zero costs, numbers up to the
  limits, dates from the year 1 to 9998, odd names, CRLF, pipes, and any order of rows and columns.
- **69,000 damaged demand files,** against a strict reader. Each was refused or read as it was
  written. Numbers may be spelled loosely: `+30`, `30.0` and a padded ` 30` all mean 30.
- **Files:** links, pipes, one file named twice, a full device, a save that fails midway, two runs
  at once, and a demand file that's cut or replaced during a run. No input was lost, and a failed
  save kept the old file. Ctrl-C leaves a hidden partial file, which the next save removes.
- **The 690 MB load,** in date order, product order and shuffled, piped, with a mistake in its last
  row, and with maximums. The order never changed the report, and no run took over 4 s.

### Known gaps, for the owner to decide
README.md or NOTES.md allows each of these, but they could hurt a planner. The worst is first. Unless
it says otherwise, an example has 100 days with a demand of 10, cases of 1, a delay of 2, an order
cost of 5, a holding cost of 0.02, a blank opening stock and the default options.

1. **A maximum can hide settings that would meet the target.** With a demand of 30 on days 51 to 70
   and a `max_order` of 18, the result is "no tested policy met the target", at 82.54%. The highest
   reorder point that's tested is 90, and settings of 250 and 268 would give 96.72%. The ticket asks
   for the same 512 policies. Should a maximum add higher ones, or the result name the maximum?
2. **A late delivery on the first day sways the settings, even with `opening_stock` left blank.**
   Give day 1 a `delay_days` of 60, and 600 units are assumed to be in stock. The settings become 0
   and 76, and give 76% in the check, which flags them. Without that one cell they're 20 and 86, and
   give 97.33%. With 67 in it, there are no settings. A given stock that's just under the line sways
   them too: with a delay of 7 and an order cost of 20, a stock of 664 gets settings that give 69.33%
   in the check. Should the assumed stock go by the usual delay?
3. **A demand file that's cut short gives other settings, with no warning.** With only the first 361
   lines of the demo's file, filters get 144 and 345 and "ok". The whole file gives 138 and 339 and
   "missed the target in the check". Cutting its last 2 bytes turns a demand of 13 into 1. Should a
   last row with no line ending, or a history that ends before the others, get a warning?
4. **"ok" may mean that the check had nothing to test.** With no demand on the last 30 days, the
   product gets 20 and 86, 100.00% in the check and "ok". So a line that has stopped selling looks
   like the safest to restock. Should it have a result of its own?
