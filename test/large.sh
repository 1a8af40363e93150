#!/bin/sh
# A rack of 1,000 units on 100 hubs, all of which freeze at once, has to cost one cycle for each hub.
set -eu

for hub in $(seq 100); do
  for port in $(seq 10); do echo "HP-$hub-$port strip/$hub/$port"; done
done > listing

cat > driver <<'END'
#!/bin/sh
case $1 in
  list) cat listing ;;
  poll) port=${2##*/} hub=${2#*/}; hub=${hub%/*}; [ -e "cycled-$hub" ] && echo "HP-$hub-$port testing" ;;
  cycle-hub) echo "$*" >> orders; : > "cycled-${2#*/}" ;;
  *) echo "$*" >> orders ;;
esac
END
chmod +x driver

ulimit -n 1024
"$PROGRAM" run night --driver ./driver --for 100s --poll-every 100ms --poll-timeout 30s \
  > report 2> log &
reviver=$!
while kill -0 "$reviver" && [ ! -e orders ]; do sleep 0.2; done
kill -TERM "$reviver"
wait "$reviver"

[ "$(grep -c 'testing$' report)" = 1000 ]
seq 100 | sed 's|^|cycle-hub strip/|' | sort > expected
sort orders | diff expected -
