# The work that src/main.counts is taken from, after `python3 bench/load.py tmp/load`:
#   stet build --profile -- sh bench/profile.sh
while read run; do tmp/main $run; done < tmp/load/runs > /dev/null

# A few of the same plans, with long waits or a promise.
for plan in tmp/load/?.plan; do
  sed 's/^  wait .*/  wait 600/' "$plan" | tmp/main
  { cat "$plan"; echo 'arrive 12:00-11:00'; } | tmp/main
done > /dev/null
true
