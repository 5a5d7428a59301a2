#!/bin/sh
# Runs the built program, whose sweep uses real vector instructions, on generated products. Then it
# audits all that was written against the input alone, with a replay of its own.
set -eu

# Some products start with no stock, and some have numbers that are too large for a lane. The
# first 40 have delays that vary, and the rest have one delay, so most of those get narrow lanes.
# After those 70 come 40 with a supplier's terms, half of them with delays that vary. The last 40
# have a maximum, which needn't be whole cases. Half of those have one delay and no calendar.
awk 'BEGIN {
  srand(1)
  print "product,case_size,delay_days,order_cost,holding_cost,shortage_cost,opening_stock," \
    "order_days,delivery_days,min_order,max_order" > "products"
  print "date,product,units,delay_days" > "demand"
  split("2 15 400 9000000 2000000000 2 15 60 400 1500", scales, " ")
  for (p = 0; p < 150; p++) {
    varies = p < 40 || (p >= 90 && p < 130)
    scale = scales[p % 5 + (varies ? 1 : 6)]
    opening = p % 3 == 0 ? 0 : scale * 2
    if (p < 70) terms = ",,,"
    else if (p < 110) terms = sprintf("%s,%s,%.0f,", weekdays(), weekdays(), int(rand() * scale * 2))
    else {
      least = int(rand() * scale / 2)
      most = least + 24 + int(scale * (varies && scale < 1e9 ? 5 * rand() : 0.5 + rand() / 2))
      terms = sprintf("%s,%s,%.0f,%.0f", varies ? weekdays() : "", varies ? weekdays() : "", least, most)
    }
    printf "p%d,%d,%d,%d,%d,%d,%.0f,%s\n", p, 1 + rand() * 24, rand() * 8, rand() * 900, 1 + p % 2, p % 4, opening, terms > "products"
    for (day = 0; day < 140; day++) {
      delay = varies && rand() < 0.2 ? int(rand() * 12) : ""
      printf "2026-%02d-%02d,p%d,%.0f,%s\n", month(day), date(day), p, int(rand() * scale), delay > "demand"
    }
  }
}
function weekdays(names, at, cell) {
  split("mon tue wed thu fri sat sun", names, " ")
  for (at = 1; at <= 7; at++) if (rand() < 0.25) cell = cell " " names[at]
  return cell
}
function month(day) { return day < 31 ? 1 : day < 59 ? 2 : day < 90 ? 3 : day < 120 ? 4 : 5 }
function date(day, before) { split("0 31 59 90 120", before, " "); return day - before[month(day)] + 1 }'

code=0
"$PROGRAM" products demand --csv --trace trace --policies policies > report || code=$?
[ "$code" = 1 ] || { echo "expected exit code 1, but got $code"; exit 1; }

awk -F, '
function check(holds, what) {
  if (!holds) { print FILENAME ":" FNR ": wrong " what ": " $0; failed = 1; exit 1 }
}

# Day 0 is a Thursday.
function is_on(cell, t) { return cell == "" || index(cell, substr("thufrisatsunmontuewed", t % 7 * 3 + 1, 3)) }

# Leaves each day in the arrays, and the totals from day `from` on in the other variables.
function replay(p, low, high, from, to, t, stock, awaited, due, cases, arrival) {
  stock = opening[p]; orders = held = asked = short = 0
  for (t = 0; t < to; t++) {
    ordered[t] = was_cut[t] = 0
    if (stock + awaited <= low && is_on(order_days[p], t)) {
      cases = int((high - stock - awaited + case_size[p] - 1) / case_size[p])
      was_cut[t] = max_order[p] && cases * case_size[p] > max_order[p]
      if (was_cut[t]) cases = int(max_order[p] / case_size[p])
      ordered[t] = cases * case_size[p]
      check(ordered[t] >= min_order[p], "size of order")
      for (arrival = t + delay[p, t]; !is_on(delivery_days[p], arrival); arrival++) {}
      due[arrival] += ordered[t]
    }
    delivered[t] = due[t] + 0
    awaited += ordered[t] - delivered[t]
    stock += delivered[t]
    supplied[t] = stock < units[p, t] ? stock : units[p, t]
    stock -= supplied[t]
    closing[t] = stock; on_order[t] = awaited
    if (t >= from) {
      orders += ordered[t] > 0; held += stock; asked += units[p, t]; short += units[p, t] - supplied[t]
    }
  }
  cost = orders * per_order[p] + held * per_unit_day[p] + short * per_short[p]
  met = short * 20 <= asked
}

# Says why no policy met the target.
function failure(p, t, arrival, earliest, early, all) {
  earliest = 98
  for (t = 0; t < 98; t++) {
    for (arrival = t + delay[p, t]; !is_on(delivery_days[p], arrival); arrival++) {}
    if (is_on(order_days[p], t) && arrival < earliest) earliest = arrival
  }
  for (t = 0; t < 98; t++) { all += units[p, t]; if (t < earliest) early += units[p, t] }
  if ((early - opening[p]) * 20 <= all) return "no tested policy met the target"
  too_low++
  return "no tested policy met the target: opening stock too low"
}

FNR == 1 { next }
FILENAME == "products" {
  case_size[$1] = $2; usual[$1] = $3; per_order[$1] = $4; per_unit_day[$1] = $5
  per_short[$1] = $6; opening[$1] = $7; order_days[$1] = $8; delivery_days[$1] = $9
  min_order[$1] = $10 + 0; max_order[$1] = $11 + 0
}
FILENAME == "demand" { t = days[$2]++; units[$2, t] = $3; delay[$2, t] = $4 == "" ? usual[$2] : $4 }
FILENAME == "policies" {
  replay($1, $2, $3, 0, 98)
  check($4 == orders && $5 == held && $6 == short && $8 == cost, "totals")
  check(($9 == "yes") == met, "verdict")
  if (met && (!($1 in least) || cost < least[$1])) least[$1] = cost
  tested[$1, $2, $3] = 1; policies++
}
FILENAME == "report" {
  reported++
  if (!($1 in least)) { check($13 == failure($1), "result"); check($2 $3 == "", "settings"); next }
  check(($1, $2, $3) in tested, "settings")
  replay($1, $2, $3, 0, 98)
  check(met && cost == least[$1] && $7 == cost, "recommendation")
  replay($1, $2, $3, 98, 140)
  check($10 == cost && $11 == short, "check")
  check($13 == (!asked ? "no demand in the check" : met ? "ok" : "missed the target in the check"), "result")
  reorder_at[$1] = $2; top_up_to[$1] = $3; recommended++
  if (max_order[$1]) with_maximum++; else with_terms += order_days[$1] != ""
}
FILENAME == "trace" {
  t = traced[$1]++; trace_rows++
  if (t == 0) replay($1, reorder_at[$1], top_up_to[$1], 0, 140)
  check($4 == (t ? closing[t - 1] : opening[$1]) && $4 + $6 - $8 == $10, "balance")
  check($5 == ordered[t] && $5 % case_size[$1] == 0 && $6 == delivered[t], "order")
  check(!max_order[$1] || $5 <= max_order[$1], "size of order"); cut_orders += was_cut[t]
  check((!$5 || is_on(order_days[$1], t)) && (!$6 || is_on(delivery_days[$1], t)), "weekday")
  check($7 == units[$1, t] && $8 == supplied[t] && $9 == $7 - $8 && $11 == on_order[t], "day")
}
END {
  if (failed) exit 1
  check(reported == 150 && policies == 150 * 512, "count of policies")
  check(recommended - with_terms - with_maximum >= 30 && with_terms >= 10, "count of recommendations")
  check(with_maximum >= 10 && cut_orders >= 100, "count of cut orders")
  check(too_low >= 5 && reported - recommended - too_low >= 5, "count of failures")
  check(trace_rows == recommended * 140, "count of days")
}' products demand policies report trace
