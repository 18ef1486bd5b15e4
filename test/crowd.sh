#!/bin/bash
# Runs the server with room for fewer than 100 connections, and lets one team open 150.
# The test runner sets PROGRAM and PORT.
set -e
trap 'kill "$pid" 2> /dev/null || true' EXIT
export TEAMS=ann:ann-0123456789abcdef,bob:bob-0123456789abcdef ORGANIZERS=org:org-0123456789abcdef

(ulimit -n 256 && exec "$PROGRAM" --listen "127.0.0.1:$PORT" --deadline 2999-01-01T00:00:00Z) &
pid=$!
for _ in $(seq 100); do
  (exec 3<> "/dev/tcp/127.0.0.1/$PORT") 2> /dev/null && break
  sleep 0.1
done

# Signs in on a new connection, which stays open, and puts the answer in $reply.
sign_in() {
  exec {socket}<> "/dev/tcp/127.0.0.1/$PORT"
  echo "$1 $2-0123456789abcdef" >&"$socket"
  read -r -t 10 reply <&"$socket"
}

for _ in $(seq 150); do sign_in TEAM bob; done
sign_in TEAM ann
[ "$reply" = "OK ann" ] || { echo "bob's connections shut ann out: $reply"; exit 1; }

# Organizers are trusted with any number, so they can show what a full server says.
for _ in $(seq 150); do
  sign_in ORGANIZER org
  [ "$reply" = "OK org" ] || break
done
[ "$reply" = "ERR busy" ] || { echo "a full server said: $reply"; exit 1; }
