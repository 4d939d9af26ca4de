#!/bin/sh
# Floods the built program, $PROGRAM, with 100,000 calls from a network of 300,000 customers.
set -eu

# Each of 10 feeders is a chain of 100 lines. Each line has a fuse, with 10 transformers of 30.
awk 'BEGIN {
  print "id,kind,parent"
  for (l = 0; l < 1000; l++) {
    print "L" l ",line," (l % 100 ? "L" (l - 1) : "")
    print "F" l ",fuse,L" l
  }
  for (t = 0; t < 10000; t++) print "T" t ",transformer,F" int(t / 10)
  for (c = 0; c < 300000; c++) print "C" c ",customer,T" int(c / 30)
}' > network.csv
awk 'BEGIN {
  for (n = 0; n < 100000; n++) {
    printf "{\"type\":\"off\",\"customer\":\"C%d\",", n * 7919 % 100000 * 3
    print "\"at\":\"2020-11-01T08:00:00+08:00\"}"
  }
  print "{\"type\":\"list\"}"
}' > calls

# Nothing reads the notices until all the calls have been written.
mkfifo fed
{ cat calls; echo > fed; } | "$PROGRAM" network.csv desk | { cat fed > /dev/null; cat > out; }

# It ends with one ticket at the head of each feeder.
tail -n 1 out | tr '{' '\n' | grep '^"ticket"' > tickets
test "$(wc -l < tickets)" -eq 10
test "$(grep -cE '"device":"L(0|[1-9]00)".*"callers":10000,"customers":30000,' tickets)" -eq 10

# A repair's checks begin, and SIGTERM ends the worker while its input is still open.
mkfifo input output
"$PROGRAM" network.csv desk --pace 10ms < input > output &
worker=$!
exec 3> input 4< output
echo '{"type":"repaired","device":"L0","at":"2020-11-02T08:00:00+08:00"}' >&3
read -r notice <&4
echo "$notice" | grep -q '"status":"checking".*"unconfirmed_branches":1000'
read -r notice <&4
echo "$notice" | grep -q '"type":"check".*"customer":"C0"'
kill -TERM $worker
cat <&4 > /dev/null
code=0
wait $worker || code=$?
test $code -eq 143

# A late report shows that L0 still worked after its 10,000 calls, so its repair accounts for none.
# They go to the two devices that it feeds.
{
  echo '{"type":"live","device":"L0","at":"2020-11-01T09:00:00+08:00"}'
  echo '{"type":"list"}'
} | "$PROGRAM" network.csv desk | tail -n 1 | tr '{' '\n' > tickets
grep -q '"device":"F0".*"status":"out","callers":100,' tickets
grep -q '"device":"L1".*"status":"out","callers":9900,' tickets

# Withdrawing that report and the repair puts the feeder back in one ticket.
{
  echo '{"type":"withdraw","report":"live","device":"L0","at":"2020-11-01T01:00:00Z"}'
  echo '{"type":"withdraw","report":"repaired","device":"L0","at":"2020-11-02T00:00:00Z"}'
  echo '{"type":"list"}'
} | "$PROGRAM" network.csv desk | tail -n 1 | tr '{' '\n' | grep '^"ticket"' > tickets
test "$(wc -l < tickets)" -eq 10
grep -q '"device":"L0".*"status":"out","callers":10000,' tickets

# A caller with a generator, at the far end, shatters it. `why` finds the report to withdraw.
echo '{"type":"on","customer":"C29997","at":"2020-11-01T09:00:00+08:00"}' \
  | "$PROGRAM" network.csv desk > out
test "$(grep -c '"type":"opened"' out)" -gt 100
sed -n '1s/.*\("ticket":[0-9]*\).*/{"type":"why",\1}/p' out | "$PROGRAM" network.csv desk > answer
{
  sed 's/.*"total":1,"reports":\[{\(.*\)}\]}/{"type":"withdraw",\1}/' answer
  echo '{"type":"list"}'
} | "$PROGRAM" network.csv desk | tail -n 1 | tr '{' '\n' | grep '^"ticket"' > tickets
test "$(wc -l < tickets)" -eq 10
grep -q '"device":"L0".*"status":"out","callers":10000,' tickets

# With everyone on one transformer, looking for power near each call mustn't take a pass over them
# all. One answer lets go every caller but C1, who called five minutes after C2 had power.
sed 's/,customer,.*/,customer,T0/' network.csv > wide.csv
{
  cat calls
  echo '{"type":"on","customer":"C2","at":"2020-11-01T07:00:00+08:00"}'
  echo '{"type":"off","customer":"C1","at":"2020-11-01T07:05:00+08:00"}'
  echo '{"type":"repaired","device":"T0","at":"2020-11-02T08:00:00+08:00"}'
  echo '{"type":"on","customer":"C2","at":"2020-11-02T08:05:00+08:00"}'
  echo '{"type":"list"}'
} | timeout -s KILL 30 "$PROGRAM" wide.csv wide_desk | tail -n 1 > tickets
grep -q '"status":"checking","callers":1,.*"caller_ids":\["C1"\]' tickets

# If they all called between two reports of a repair, each is checked alone, for the latest repair.
{
  cat calls
  for time in 07:55 08:05 12:00; do
    echo '{"type":"repaired","device":"T0","at":"2020-11-01T'$time':00+08:00"}'
  done
  echo '{"type":"on","customer":"C2","at":"2020-11-01T12:05:00+08:00"}'
  echo '{"type":"list"}'
} | timeout -s KILL 30 "$PROGRAM" wide.csv repeat_desk | tail -n 1 > tickets
grep -q '"checking","callers":100000,"customers":100000,"unconfirmed_branches":100000' tickets

# An ask names every customer twice, last first. A kill leaves the rest of them for the next run.
awk 'BEGIN {
  printf "{\"type\":\"ask\",\"customers\":[\"C299999\""
  for (n = 599999; n >= 0; n--) printf ",\"C%d\"", n % 300000
  print "]}"
}' > request
for input in request /dev/null; do
  "$PROGRAM" network.csv desk --pace 1ms < $input > output &
  worker=$!
  exec 4< output
  for _ in $(seq 20); do read -r notice <&4 && echo "$notice"; done
  kill -KILL $worker
  cat <&4
  wait $worker || true
done | uniq > asked
test "$(wc -l < asked)" -ge 38
awk '{
  customer = 300000 - NR
  ticket = customer % 3 ? "" : "\"ticket\":[0-9]+,"
  if ($0 !~ "\"seq\":[0-9]+," ticket "\"customer\":\"C" customer "\",\"requested\":true") exit 1
}' asked

# Input that can't be read isn't taken for its end, and is reported though checks are still owed.
code=0
timeout -s KILL 30 "$PROGRAM" network.csv desk < . > /dev/null 2>&1 || code=$?
test $code -eq 3
