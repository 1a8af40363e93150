#!/bin/sh
# 1,000 planned units on 100 hubs, with 200 typing mistakes. On each hub two units are dead and the
# rest may not be interrupted, so no hub may be cycled.
set -eu

for hub in $(seq 100); do
  for port in $(seq 10); do echo "HP-$hub-$port strip/$hub/$port"; done
done > listing

sed 's/$/ 8 0/' listing > plan
for hub in $(seq 100); do echo "TYPO-$hub-a strip/$hub/11 8 0"; echo "TYPO-$hub-b strip/$hub 8 0"; done >> plan

cat > driver <<'END'
#!/bin/sh
case $1 in
  list) cat listing ;;
  poll) port=${2##*/} hub=${2#*/}; hub=${hub%/*}
    case $2 in strip/*/[1-8]) echo "HP-$hub-$port testing" ;; *) exit 1 ;; esac ;;
  *) echo "$*" >> orders ;;
esac
END
chmod +x driver

ulimit -n 1024
"$PROGRAM" run night --driver ./driver --plan plan --for 100s --poll-every 100ms --poll-timeout 30s \
  --boot-time 1ms > report 2> log &
reviver=$!
while kill -0 "$reviver" && [ "$(grep -c 'waiting for' log)" -lt 200 ]; do sleep 0.2; done
kill -TERM "$reviver"
wait "$reviver"

[ "$(grep -c ' 0  testing  *8.000  short by' report)" = 800 ]
[ "$(grep -c ' 0  missing  *8.000  short by 8.000$' report)" = 200 ]
[ "$(grep -c 'froze, soft reset, port cycle, waiting for HP-[0-9]*-1$' report)" = 200 ]

for hub in $(seq 100); do
  echo "cycle-port strip/$hub/11 TYPO-$hub-a"
  for port in 9 10; do
    for reset in soft-reset cycle-port; do echo "$reset strip/$hub/$port HP-$hub-$port"; done
  done
done | sort > expected
sort orders | diff expected -
