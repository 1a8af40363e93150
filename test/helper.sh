#!/bin/sh
# A resume or a poll that exits with 0 has worked, even if it leaves a helper running. A resume may
# print anything.
set -eu

cat > driver <<'END'
#!/bin/sh
case "$1 ${2-}" in
  "list ") echo "A strip/A"; echo "B strip/B"; echo "C strip/C" ;;
  "poll strip/C") echo "C testing"; sleep 4 & ;;
  poll*) if [ -e "playing-${2#*/}" ]; then echo "${2#*/} testing"; else echo "${2#*/} paused"; fi ;;
  "resume strip/A") : > playing-A; (sleep 4; : > helper-ended) & ;;
  "resume strip/B") : > playing-B; printf 'resumed at 21\260C\n' ;;
esac
END
chmod +x driver

"$PROGRAM" run night --driver ./driver --for 4s --poll-every 200ms --poll-timeout 3s \
  --command-timeout 3s > report 2> log
sleep 4  # for the helpers to end

if grep failed log; then exit 1; fi
[ -e helper-ended ]
[ "$(grep -c ' 0  testing$' report)" = 3 ]
