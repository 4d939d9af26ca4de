#!/bin/sh
# Runs the built program, $PROGRAM, in an empty folder.
set -eu

printf 'id,kind,parent\nT1,transformer,\nana,customer,T1\nben,customer,T1\n' > network.csv
"$PROGRAM" network.csv desk > out <<'END'
{"type":"off","customer":"ana","at":"2020-11-01T08:00:00+08:00"}
{"type":"off","customer":"ben","at":"2020-11-01T08:01:00+08:00"}
END
grep -q '"type":"opened","seq":1,"ticket":1,"device":"T1"' out
