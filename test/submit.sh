#!/bin/bash
# Submits two files with the example client, kills the server, and fetches them back.
# The test runner sets PROGRAM and PORT.
set -e
trap 'kill "$pid" 2> /dev/null || true' EXIT
export TOKEN=ann-0123456789abcdef
export TEAMS=ann:$TOKEN ORGANIZERS=org:org-0123456789abcdef

start_server() {
  "$PROGRAM" --listen "127.0.0.1:$PORT" --deadline 2999-01-01T00:00:00Z &
  pid=$!
  for _ in $(seq 100); do
    (exec 3<> "/dev/tcp/127.0.0.1/$PORT") 2> /dev/null && break
    sleep 0.1
  done
}

head -c 2500000 /dev/urandom > demo.mp4
echo hello > notes.txt
start_server
"$(dirname "$0")/../examples/submit.sh" 127.0.0.1 "$PORT" demo.mp4 notes.txt > status
grep -q '^ann 1 provisional Entry 1 is the latest timely one, and is complete.$' status

kill -9 "$pid"
wait "$pid" 2> /dev/null || true
start_server
exec 3<> "/dev/tcp/127.0.0.1/$PORT"
echo "ORGANIZER org-0123456789abcdef" >&3
read -r -t 10 _ <&3
for file in demo.mp4 notes.txt; do
  echo "FETCH ann 1 $file" >&3
  read -r -t 10 _ size <&3
  head -c "$size" <&3 | cmp - "$file"
done

kill "$pid"
wait "$pid" || { echo "the server didn't exit cleanly on SIGTERM"; exit 1; }
