#!/bin/sh
# Sends the trace and the policies to every pair of places, while the report is printed to a file.
# If any output would replace another, or an input, the run is refused. Otherwise none is lost.
set -eu
export LC_ALL=C

printf '%s\n' product,case_size,delay_days,order_cost,holding_cost tea,6,0,10,0.05 > products
printf '%s\n' date,product,units 2026-01-01,tea,3 2026-01-02,tea,4 > demand
"$PROGRAM" products demand --trace trace --policies policies > report
sort trace policies report > expected

# Each is a name, and the file that it leads to. A link to the report's file is standard output.
places="new:new ./new:new link_to_new:new old:old link_to_old:old products:products
  link_to_demand:demand report:report link_to_report:printed /dev/stdout:printed
  link_to_stdout:printed"

fail() {
  echo "--trace ${trace%:*} --policies ${policies%:*}: $1: $(cat err)"
  exit 1
}

for trace in $places; do
  for policies in $places; do
    mkdir run
    cd run
    cp ../products ../demand .
    : > old
    for name in new old demand report; do ln -s $name link_to_$name; done
    ln -s /dev/stdout link_to_stdout

    case "${trace#*:} ${policies#*:}" in
      *products* | *demand* | *report* | "new new" | "old old" | "printed printed") expected=2 ;;
      *) expected=0 ;;
    esac

    code=0
    "$PROGRAM" products demand --trace "${trace%:*}" --policies "${policies%:*}" > report 2> err ||
      code=$?
    [ $code = $expected ] || fail "expected exit code $expected, but got $code"
    cmp products ../products && cmp demand ../demand || fail "an input has changed"
    touch new
    [ $code = 2 ] || sort new old report | cmp - ../expected || fail "some output is lost"
    cd ..
    rm -r run
  done
done
