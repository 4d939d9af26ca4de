#!/bin/sh
# A report that's read while the gateway has stalled still changes who is checked.
set -eu

printf '%s\n' id,kind,parent T1,transformer, ana,customer,T1 cora,customer,T1 > network.csv
mkfifo input output
timeout -s KILL 60 "$PROGRAM" network.csv desk --pace 1us < input > output &
worker=$!
exec 3> input 4< output

# Sends a report, and waits until the worker has saved it.
report() {
  cp desk/state before
  echo "{\"type\":\"$1\",\"$2\":\"$3\",\"at\":\"2020-11-01T$4:00Z\"}" >&3
  while cmp -s desk/state before; do
    kill -0 $worker
    sleep 0.05
  done
}

# The refusal of this name is larger than the pipe, so the printer is stuck once it has begun.
printf '{"type":"ask","customers":["%02000000d"]}\n' 0 >&3
dd bs=1 count=1 <&4 > /dev/null 2>&1

report off customer ana 06:00
report repaired device T1 09:00
report on customer cora 06:05
grep -m 1 '"type":"check"' <&4 > check
exec 3>&-
cat <&4 > /dev/null
grep -q '"customer":"cora"' check
