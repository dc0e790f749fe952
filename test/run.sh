#!/bin/sh
# Runs the built program, $PROGRAM, with real files, locks and signals, in an empty folder.
set -eu

# wait_for FILE TEXT
wait_for() {
  for _ in $(seq 300); do
    if grep -qsF -- "$2" "$1"; then return; fi
    sleep 0.1
  done
  echo "$1 never had $2"
  exit 1
}

start() { "$PROGRAM" run d --repeat 1s 2>> log 3>&- & worker=$!; }

huila=d/warehouses/huila port=d/warehouses/port lab=d/labs/lab
mkdir -p $huila $port $lab d/warehouses/pipe d/warehouses/link
start
trap 'kill $worker 2> /dev/null || true' EXIT

# A pipe in place of a feed stops nobody else, and nothing is written through a link.
mkfifo d/warehouses/pipe/reports.jsonl
ln -s ../../labs/lab/reports.jsonl d/warehouses/link/notices.jsonl
echo nonsense > d/warehouses/link/reports.jsonl

echo '{"type":"passed","id":"1","lot":"A"}' >> $lab/reports.jsonl
echo '{"type":"split","id":"1","from":{"lot":"A","grams":9},"into":[{"lot":"B","grams":8}],"loss":1}' >> $port/reports.jsonl
echo '{"type":"purchase","id":"1","lot":"A","grams":10}' >> $huila/reports.jsonl
wait_for d/journal '"purchase"'
wait_for d/journal '"split"'
echo '{"type":"ship","id":"2","lot":"B","grams":8}' >> $port/reports.jsonl
wait_for $port/notices.jsonl '{"type":"cleared","notice":1,"id":"2","lot":"B","grams":8}'
wait_for log "writing link's notices failed"
test "$(wc -l < $lab/reports.jsonl)" = 1

kill -KILL $worker
wait $worker || true

# One warehouse has its notices locked, and the failure comes in a new file with no line feed.
exec 3>> $huila/notices.jsonl
flock 3
printf '{"type":"failed","id":"2","lot":"A"}' > new
mv new $lab/reports.jsonl
start
wait_for $port/notices.jsonl '{"type":"hold","notice":2,"lot":"A","failed":[{"lot":"A","test":"lab/2"}],"shipped":0}'
wait_for $port/notices.jsonl '{"type":"hold","notice":3,"lot":"B","failed":[{"lot":"A","test":"lab/2"}],"shipped":8}'
test ! -s $huila/notices.jsonl
flock -u 3
wait_for $huila/notices.jsonl '"hold"'
test "$("$PROGRAM" departed d)" = 'B: 8 g left port on request 2, and is held by lab/2 on A'

kill -TERM $worker
status=0
wait $worker || status=$?
test $status = 143
