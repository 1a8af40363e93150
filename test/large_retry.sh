#!/bin/sh
# 1,000 dead units on 100 hubs each get three retries, which cycle no hub or strip a second time.
set -eu

for hub in $(seq 100); do
  for port in $(seq 10); do echo "HP-$hub-$port strip/$hub/$port"; done
done > listing

cat > driver <<'END'
#!/bin/sh
case $1 in
  list) cat listing ;;
  poll | save) exit 1 ;;
  *) echo "$*" >> orders ;;
esac
END
chmod +x driver

ulimit -n 1024
"$PROGRAM" run night --driver ./driver --for 10m --poll-every 100ms --poll-timeout 30s \
  --boot-time 1ms --save-timeout 100ms --retry-after 100ms > report 2> log &
reviver=$!
while kill -0 "$reviver" && [ "$(grep -c 'given up' log)" -lt 4000 ]; do sleep 0.2; done
kill -TERM "$reviver"
wait "$reviver"

[ "$(grep -c ' 1  given up$' report)" = 1000 ]
[ "$(grep -cE 'cycle, given up(, retried, soft reset, port cycle, given up){3}$' report)" = 1000 ]
[ "$(grep -c retried log)" = 3000 ]

{ echo 'cycle-strip strip'; seq 100 | sed 's|^|cycle-hub strip/|'; } | sort > expected
grep -v ' HP-' orders | sort | diff expected -
