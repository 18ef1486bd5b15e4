#!/bin/bash
# Starts servers on a folder that's in use, on one that isn't there, and on one whose server was
# killed. The test runner sets PROGRAM and PORT.
set -e
trap 'kill "$pid" 2> /dev/null || true' EXIT
export TEAMS=ann:ann-0123456789abcdef ORGANIZERS=org:org-0123456789abcdef
deadline=--deadline=2999-01-01T00:00:00Z
piece=3:$(printf one | sha256sum | cut -d ' ' -f 1)

# Sends the bytes, and checks the reply.
check() {
  printf %b "$1" >&3
  read -r -t 10 reply <&3
  [ "$reply" = "$2" ] || { echo "expected $2, but got $reply"; exit 1; }
}

start_and_sign_in() {
  "$PROGRAM" --listen "127.0.0.1:$PORT" "$deadline" &
  pid=$!
  for _ in $(seq 100); do
    (exec 3<> "/dev/tcp/127.0.0.1/$PORT") 2> /dev/null && break
    sleep 0.1
  done

  exec 3<> "/dev/tcp/127.0.0.1/$PORT"
  check 'TEAM ann-0123456789abcdef\n' 'OK ann'
}

# Starts a second server with the rest of the arguments, and checks its exit code.
check_refused() {
  code=0
  timeout 30 "$PROGRAM" --listen "127.0.0.1:$((PORT + 1))" "$deadline" "${@:2}" || code=$?
  [ "$code" = "$1" ] || { echo "expected exit code $1, but got $code"; exit 1; }
}

start_and_sign_in
check "REGISTER demo $piece\n" 'OK 1'
check_refused 3
check "PUT $piece\n" GO
check one OK

export DATA_THERE=1
check_refused 2 --data elsewhere
[ ! -e elsewhere ] || { echo "the missing folder was made"; exit 1; }

kill -9 "$pid"
wait "$pid" 2> /dev/null || true
start_and_sign_in
check 'MISSING 1\n' 'OK 0'
