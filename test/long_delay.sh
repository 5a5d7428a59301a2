#!/bin/sh
# A delay that reaches far past the history takes no longer than a much shorter one.
set -eu

awk 'BEGIN {
  print "product,case_size,delay_days,order_cost,holding_cost"
  for (p = 0; p < 40000; p++) print "p" p ",6,1,10,0.02"
}' > products

# Prints ten days of demand. An order that's placed on the fourth takes $1 days.
demand() {
  awk -v delay="$1" 'BEGIN {
    print "date,product,units,delay_days"
    for (d = 1; d <= 10; d++) for (p = 0; p < 40000; p++) {
      printf "2026-01-%02d,p%d,%d,%s\n", d, p, (p + d) % 9, d == 4 ? delay : ""
    }
  }'
}

# With either, the average delay spans all seven choosing days, so the same policies are tried.
for delay in 30 65535; do
  demand $delay > demand

  # A run needs about a second of processor time.
  (ulimit -t 30; "$PROGRAM" products demand --csv > report_$delay) ||
    { echo "with a delay of $delay days, it failed or took over 30 s of processor time"; exit 1; }
done

cmp report_30 report_65535
