# Reviews

## 2027-01-07, after `max_order` was added (fcdccbc)
**No bug was found.**

### What was tried
- **A separate model,** with its own grid, replay and rounding. The report, `--policies`, the trace
  and the exit code all matched it on 110,000 random products, and on 74,000 more in a build without
  AVX-512. Those mixed maximums, minimums, weekdays, varying delays, zero costs, numbers up to the
  limits, dates from the year 1 to 9998, odd names, CRLF, pipes, and any order of rows and columns.
- **69,000 damaged demand files,** against a strict reader. Each was refused or read as it was
  written. Numbers may be spelled loosely: `+30`, `30.0` and a padded ` 30` all mean 30.
- **Files:** links, pipes, one file named twice, a full device, a save that fails midway, two runs
  at once, and a demand file that's cut or replaced during a run. No input was lost, and a failed
  save kept the old file. Ctrl-C leaves a hidden partial file, which the next save removes.
- **The 690 MB load,** in date order, product order and shuffled, piped, with a mistake in its last
  row, and with maximums. The order never changed the report, and no run took over 4 s.

### Known gaps, for the owner to decide
README.md or NOTES.md allows each of these, but they could hurt a planner. The worst is first. Unless
it says otherwise, an example has 100 days with a demand of 10, cases of 1, a delay of 2, an order
cost of 5, a holding cost of 0.02, a blank opening stock and the default options.

1. **A maximum can hide settings that would meet the target.** With a demand of 30 on days 51 to 70
   and a `max_order` of 18, the result is "no tested policy met the target", at 82.54%. The highest
   reorder point that's tested is 90, and settings of 250 and 268 would give 96.72%. The ticket asks
   for the same 512 policies. Should a maximum add higher ones, or the result name the maximum?
2. **A late delivery on the first day sways the settings, even with `opening_stock` left blank.**
   Give day 1 a `delay_days` of 60, and 600 units are assumed to be in stock. The settings become 0
   and 76, and give 76% in the check, which flags them. Without that one cell they're 20 and 86, and
   give 97.33%. With 67 in it, there are no settings. A given stock that's just under the line sways
   them too: with a delay of 7 and an order cost of 20, a stock of 664 gets settings that give 69.33%
   in the check. Should the assumed stock go by the usual delay?
3. **A demand file that's cut short gives other settings, with no warning.** With only the first 361
   lines of the demo's file, filters get 144 and 345 and "ok". The whole file gives 138 and 339 and
   "missed the target in the check". Cutting its last 2 bytes turns a demand of 13 into 1. Should a
   last row with no line ending, or a history that ends before the others, get a warning?
4. **"ok" may mean that the check had nothing to test.** With no demand on the last 30 days, the
   product gets 20 and 86, 100.00% in the check and "ok". So a line that has stopped selling looks
   like the safest to restock. Should it have a result of its own?

## 2027-01-07, a second look at the same code (af67a39)
**No bug was found.** This one looked where the review above didn't.

### What was tried
- **The options and the products file:** 42 spellings of a cell in each column but the name, and odd,
  repeated and missing options. Each was refused or read sensibly. So were byte-order marks, lone
  CRs, UTF-16, a file joined to itself, and the program's own output given as input.
- **193 catalogs of up to 4,500 products,** with 18 million rows between them. Histories started and
  ended on different days, up to 9999-12-31. Names looked like dates, headers or whole rows, or ran
  to 5,000 bytes. The trace had every day's demand and delay as written, the table matched the CSV,
  each sampled product got the row that it gets alone, and a repeated row or product was refused.
- **Other shapes of load:** 2 million products, one history of 2.9 million days, products listed in
  reverse, every number written as `30.0`, an unclosed quote in 29 million rows, and a 1 GB
  `--policies`. None took over 8 s or 1.5 GB.
- **Outputs:** a replaced file keeps its permissions, a stream that's appended to keeps what it had,
  and a closed standard output gives exit code 3. The demo's examples in README.md hold.
- **A finer search,** on 100 random products of each of eight kinds. With order days, a minimum or a
  maximum, it saved about 1% on average and 9% at most. Gap 8 has the kinds where it saved most.

### More known gaps, for the owner to decide
These carry on from the four above, with the same example product. The worst is first.

5. **A target of `0.95` is taken as 0.95%, and the result is "ok".** With 730 days, `--service 0.95`
   or that `service_target` gives 0 and 57, 71.50% in the check and exit code 0. A target of 95 gives
   20 and 86, and 97.07%. The report does show the target as 0.95, but a spreadsheet holds 95% as
   that number, and `95%` is refused. Should a target above 0 and up to 1 be refused?
6. **A late delivery only counts if the policy orders on that very day.** A planner knows the delay
   only for the days on which they really ordered. With 730 days and a `delay_days` of 9 on every
   28th, the result is 20 and 86, 97.07% and "ok", just as if nothing had been late. None of its 105
   orders falls on those days. If every order takes 9 days, as all 26 real ones did, those settings
   give 50%. Should a delay hold until the next one that's given, or README.md say to fill in each day?
7. **A product that's out of stock may get no settings, and the result blames the policies.** With a
   delay of 4 and an `opening_stock` of 0, it's "no tested policy met the target", at 94.28%, since
   nothing can arrive for four days. With that cell blank it's 40 and 106, and "ok". Should the
   result name the opening stock, or those days be left out?
8. **With late deliveries or one freak day, the 512 policies can miss by more than README.md's 11%,**
   which it gives for 40 products with no terms. Over 730 days, with one day in ten late by 10 to 30
   days, the finer search saved 9.5% on average and 55% at most. With one day of 10 or 20 times the
   usual demand, it saved 5% and 38%. Some of that is luck in dodging those days, so a planner would
   save less. Should README.md give figures for such products?

Gaps 2 and 3 also reach further than their examples show:
- **The check doesn't always flag a stock that sways the settings.** With a delay of 14, an order
  cost of 20 and a stock of 500, the result is 131 and 282, 96.66% and "ok". Over ten years of the
  same demand, those settings give 91.75%.
- **A products file can be cut short too.** Without the last 2 bytes of the demo's, flour's minimum
  is 10, with no warning. It gets 100 and 185, which allow an order of 96, under the real minimum.

## 2027-01-07, the owner's answers
Gaps 2, 4, 5 and 7 are mended as the owner asked, and README.md now warns of gap 6. Gaps 1, 3 and 8
stay as they are. A given stock that's just under the line, in gap 2, still sways the settings.
