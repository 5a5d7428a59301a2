#!/bin/sh
# Times a built program on a wholesaler's whole range: 40,000 products with two years of demand each.
#
#     bench/load.sh tmp/main tmp/load
#
# The first run makes the input in that folder. With the trace, it needs 2.2 GB.
set -eu
program=$1
folder=$2
mkdir -p "$folder"

# Products sell from one unit in five days to 200 a day, with a season and some noise.
[ -f "$folder/demand.csv" ] || awk -v products="$folder/products.csv" 'BEGIN {
  srand(1)
  print "product,case_size,delay_days,order_cost,holding_cost,shortage_cost" > products
  split("1 1 2 4 6 6 8 10 12 12 20 24 36 48", cases, " ")
  for (p = 0; p < 40000; p++) {
    name[p] = sprintf("SKU-%05d", p)
    rate[p] = 0.2 * 1000 ^ rand()
    printf "%s,%d,%d,%.2f,%.4f,%.2f\n", name[p], cases[1 + int(rand() * 14)], 1 + rand() * 21,
      5 + rand() * 45, 0.001 * 100 ^ rand(), rand() < 0.5 ? 0 : rand() * 5 > products
  }

  print "date,product,units"
  split("31 28 31 30 31 30 31 31 30 31 30 31", lengths, " ")
  for (y = 2025; y <= 2026; y++) for (m = 1; m <= 12; m++) for (d = 1; d <= lengths[m]; d++) {
    date = sprintf("%d-%02d-%02d", y, m, d)
    day++
    for (p = 0; p < 40000; p++) {
      print date "," name[p] "," int(rate[p] * (1 + sin(day / 58 + p) / 5) * (0.5 + rand()) + rand())
    }
  }
}' > "$folder/demand.csv"

run() {
  /usr/bin/time -f "$1: %e s, %M KB" "$program" "$folder/products.csv" "$folder/demand.csv" --csv \
    ${2:+--trace "$2"} > "$folder/report.csv"
}

rm -f "$folder/trace.csv"
sync
run report
run "report and trace" "$folder/trace.csv"
