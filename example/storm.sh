#!/bin/sh
# Prints a small storm as it happens: a blown fuse, F1, that hides a broken transformer, T2.
set -e
say() { echo "{\"type\":\"$1\",\"$2\":\"$3\",\"at\":\"2026-11-01T$4:00+08:00\"}"; }

say off customer ana 06:00
say off customer dan 06:02
echo '{"type":"assign","ticket":1,"crew":"Alpha"}'
sleep 0.5
say repaired device F1 09:30
sleep 4.2
printf '%s\n' "$(say on customer ana 09:33; say off customer dan 09:34; say off customer eva 09:35)"
