#!/bin/sh
# Tries the built program, $PROGRAM, at full size: 100,000 calls from 300,000 customers. Each
# function after the helpers is a scenario, and the end of the file runs them.
set -eu

# Each of 10 feeders is a chain of 100 lines. Each line has a fuse, with 10 transformers of 30.
awk 'BEGIN {
  print "id,kind,parent"
  for (l = 0; l < 1000; l++) {
    print "L" l ",line," (l % 100 ? "L" (l - 1) : "")
    print "F" l ",fuse,L" l
  }
  for (t = 0; t < 10000; t++) print "T" t ",transformer,F" int(t / 10)
  for (c = 0; c < 300000; c++) print "C" c ",customer,T" int(c / 30)
}' > network.csv

# The same, with everyone on one transformer.
sed 's/,customer,.*/,customer,T0/' network.csv > wide.csv

# Every third customer calls, in a scattered order.
awk 'BEGIN {
  for (n = 0; n < 100000; n++) {
    printf "{\"type\":\"off\",\"customer\":\"C%d\",", n * 7919 % 100000 * 3
    print "\"at\":\"2020-11-01T08:00:00+08:00\"}"
  }
  print "{\"type\":\"list\"}"
}' > calls

mkfifo fed input output

# Prints the line for a report, such as `report off customer C1 01T07:05`, in November 2020.
report() { echo "{\"type\":\"$1\",\"$2\":\"$3\",\"at\":\"2020-11-$4:00+08:00\"}"; }

# Takes the worker's notices, and writes each ticket of the last listing on a line of `tickets`.
keep_tickets() { tail -n 1 | tr '{' '\n' | grep '^"ticket"' > tickets; }

# Gives the worker its input, with this network and folder, and keeps the tickets that are left.
sort_input() {
  { cat; echo '{"type":"list"}'; } | timeout -s KILL 30 "$PROGRAM" "$@" | keep_tickets
}

expect_first_feeder_whole() {
  test "$(wc -l < tickets)" -eq 10
  grep -q '"device":"L0".*"status":"out","callers":10000,' tickets
}

flood_leaves_one_ticket_for_each_feeder() {
  # Nothing reads the notices until all the calls have been written.
  { cat calls; echo > fed; } | "$PROGRAM" network.csv desk | { cat fed > /dev/null; keep_tickets; }
  test "$(wc -l < tickets)" -eq 10
  test "$(grep -cE '"device":"L(0|[1-9]00)".*"callers":10000,"customers":30000,' tickets)" -eq 10
}

repair_is_checked_until_a_signal() {
  "$PROGRAM" network.csv desk --pace 10ms < input > output &
  worker=$!
  exec 3> input 4< output
  report repaired device L0 02T08:00 >&3
  read -r notice <&4
  echo "$notice" | grep -q '"status":"checking".*"unconfirmed_branches":1000'
  read -r notice <&4
  echo "$notice" | grep -q '"type":"check".*"customer":"C0"'
  kill -TERM $worker
  cat <&4 > /dev/null
  code=0
  wait $worker || code=$?
  test $code -eq 143
}

# L0 still worked after its 10,000 calls, so its repair accounts for none. They go to the two
# devices that it feeds.
late_report_splits_a_feeder() {
  report live device L0 01T09:00 | sort_input network.csv desk
  grep -q '"device":"F0".*"status":"out","callers":100,' tickets
  grep -q '"device":"L1".*"status":"out","callers":9900,' tickets
}

withdrawing_it_and_the_repair_joins_the_feeder_again() {
  {
    echo '{"type":"withdraw","report":"live","device":"L0","at":"2020-11-01T01:00:00Z"}'
    echo '{"type":"withdraw","report":"repaired","device":"L0","at":"2020-11-02T00:00:00Z"}'
  } | sort_input network.csv desk
  expect_first_feeder_whole
}

# A caller with a generator, at the far end, shatters the first feeder's ticket.
why_finds_the_report_to_withdraw() {
  report on customer C29997 01T09:00 | "$PROGRAM" network.csv desk > out
  test "$(grep -c '"type":"opened"' out)" -gt 100
  sed -n '1s/.*\("ticket":[0-9]*\).*/{"type":"why",\1}/p' out | "$PROGRAM" network.csv desk > answer
  sed 's/.*"total":1,"reports":\[{\(.*\)}\]}/{"type":"withdraw",\1}/' answer \
    | sort_input network.csv desk
  expect_first_feeder_whole
}

# The ask names every customer twice, last first.
kill_leaves_the_rest_of_an_ask_for_the_next_run() {
  awk 'BEGIN {
    printf "{\"type\":\"ask\",\"customers\":[\"C299999\""
    for (n = 599999; n >= 0; n--) printf ",\"C%d\"", n % 300000
    print "]}"
  }' > request
  for input in request /dev/null; do
    "$PROGRAM" network.csv desk --pace 1ms < $input > output &
    worker=$!
    exec 4< output
    for _ in $(seq 20); do read -r notice <&4 && echo "$notice"; done
    kill -KILL $worker
    cat <&4
    wait $worker || true
  done | uniq > asked
  test "$(wc -l < asked)" -ge 38
  awk '{
    customer = 300000 - NR
    ticket = customer % 3 ? "" : "\"ticket\":[0-9]+,"
    if ($0 !~ "\"seq\":[0-9]+," ticket "\"customer\":\"C" customer "\",\"requested\":true") exit 1
  }' asked
}

# It isn't taken for the end of the input, so the worker doesn't stay for the checks that it owes.
unreadable_input_is_reported() {
  code=0
  timeout -s KILL 30 "$PROGRAM" network.csv desk < . > /dev/null 2>&1 || code=$?
  test $code -eq 3
}

# Looking for power near each call mustn't take a pass over them all. C1 called five minutes after
# C2 had power, so one answer lets go every other caller.
one_caller_of_many_answers_for_themselves() {
  {
    cat calls
    report on customer C2 01T07:00
    report off customer C1 01T07:05
    report repaired device T0 02T08:00
    report on customer C2 02T08:05
  } | sort_input wide.csv wide_desk
  grep -q '"status":"checking","callers":1,.*"caller_ids":\["C1"\]' tickets
}

# They all called between two reports of a repair, so each is checked alone, for the latest repair.
every_caller_answers_for_themselves() {
  {
    cat calls
    for time in 07:55 08:05 12:00; do report repaired device T0 01T$time; done
    report on customer C2 01T12:05
  } | sort_input wide.csv repeat_desk
  grep -q '"checking","callers":100000,"customers":100000,"unconfirmed_branches":100000' tickets
}

# These are one storm: each goes on from the folder that the one before it left.
flood_leaves_one_ticket_for_each_feeder
repair_is_checked_until_a_signal
late_report_splits_a_feeder
withdrawing_it_and_the_repair_joins_the_feeder_again
why_finds_the_report_to_withdraw
kill_leaves_the_rest_of_an_ask_for_the_next_run
unreadable_input_is_reported

# Each of these has a folder of its own.
one_caller_of_many_answers_for_themselves
every_caller_answers_for_themselves
