#!/bin/sh
# With too few file descriptors for 64 polls at once, a healthy rack still has to be left alone.
set -eu

for port in $(seq 100); do echo "HP-$port strip/hub/$port"; done > listing

cat > driver <<'END'
#!/bin/sh
case $1 in
  list) cat listing; echo >> rounds ;;
  poll) sleep 0.2; echo "HP-${2##*/} testing" ;;
  *) echo "$*" >> orders ;;
esac
END
chmod +x driver
: > rounds
: > orders

ulimit -n 128
"$PROGRAM" run night --driver ./driver --for 100s --poll-every 100ms --poll-timeout 30s \
  --boot-time 100ms > report 2> log &
reviver=$!
while kill -0 "$reviver" && [ "$(wc -l < rounds)" -lt 8 ]; do sleep 0.2; done
kill -TERM "$reviver"
wait "$reviver"

diff /dev/null orders
[ "$(grep -c ' 0  testing$' report)" = 100 ]
