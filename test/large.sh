#!/bin/sh
# Runs the built program on a large catalog, and on the largest numbers that it accepts.
set -eu

# Prints a demand file for $1 products, from the year 2001 to $2. $3 is every day's units, or 0 for
# random ones.
demand() {
  awk -v products="$1" -v last_year="$2" -v units="$3" 'BEGIN {
    print "date,product,units"
    split("31 28 31 30 31 30 31 31 30 31 30 31", lengths, " ")
    for (y = 2001; y <= last_year; y++) for (m = 1; m <= 12; m++) {
      leap = m == 2 && y % 4 == 0 && (y % 100 != 0 || y % 400 == 0)
      for (d = 1; d <= lengths[m] + leap; d++) {
        date = sprintf("%d-%02d-%02d", y, m, d)
        for (p = 0; p < products; p++) print date ",p" p "," (units ? units : int(rand() * (2 + p % 300)))
      }
    }
  }'
}

header=product,case_size,delay_days,order_cost,holding_cost
awk -v header="$header" 'BEGIN {
  print header
  for (p = 0; p < 10000; p++) print "p" p "," 1 + p % 24 "," p % 15 "," 5 + p % 40 ",0.02"
}' > products
demand 10000 2002 0 > demand
"$PROGRAM" products demand --csv > report
[ "$(grep -c '^p[0-9]*,[0-9][0-9]*,[0-9][0-9]*,95.00,511,' report)" = 10000 ]

# A saved trace is written while later batches are worked on, and a printed one between them.
head -n 1201 products > some_products
demand 1200 2001 0 > demand
"$PROGRAM" some_products demand --csv --trace trace > report
"$PROGRAM" some_products demand --csv --trace /dev/stdout > both
cat trace report | cmp - both
[ "$(grep -c . trace)" = $((1 + 1200 * 365)) ]
tail -n +2 some_products | cut -d, -f1 > names
tail -n +2 trace | cut -d, -f1 | uniq | cmp - names

printf '%s\n' "$header,shortage_cost" p0,4294967295,65535,1000000000,1000000000,1000000000 > products
demand 1 2400 4294967295 > demand
"$PROGRAM" products demand --csv --service 100 > report
grep -q '^p0,[0-9]*,[0-9]*,100.00,102267,100.00,' report

# With the largest terms too, the longest delay then waits for a Monday.
printf '%s\n' "$header,shortage_cost,order_days,delivery_days,min_order" \
  p0,4294967294,65535,1000000000,1000000000,1000000000,mon,mon,4294967295 > products
"$PROGRAM" products demand --csv --service 100 --trace trace > report
grep -q '^p0,[0-9]*,[0-9]*,100.00,102267,100.00,' report
[ "$(awk -F, 'NR > 1 && $6 > 0 { print NR - 2; exit }' trace)" = 65541 ]

# The largest maximum is one unit more than whole cases, so each order is cut to a unit less.
printf '%s\n' "$header,shortage_cost,max_order" \
  p0,2,65535,1000000000,1000000000,1000000000,4294967295 > products
"$PROGRAM" products demand --csv --service 99 --trace trace > report
[ "$(awk -F, 'NR > 1 && $5 > most { most = $5 } END { print most }' trace)" = 4294967294 ]
