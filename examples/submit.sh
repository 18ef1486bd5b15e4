#!/bin/bash
# TOKEN=… submit.sh HOST PORT FILE…
#
# A small client that registers the files as one entry, and sends whatever is missing. If the
# connection drops, run it again with the same files, even after the deadline.
set -e
host=$1 port=$2
shift 2
pieces=$(mktemp -d)
trap 'rm -r "$pieces"' EXIT

# Keep each piece under its digest, so that editing a file can't spoil an upload that has begun.
list=
for file in "$@"; do
  list+=" ${file##*/}"
  split -a 4 -b 1048576 -- "$file" "$pieces/part-"
  for part in "$pieces"/part-*; do
    read -r digest _ < <(sha256sum "$part")
    list+=" $(($(wc -c < "$part"))):$digest"
    mv "$part" "$pieces/$digest"
  done
done

# Reads the next reply into $word and $value, and exits if it's an error.
receive() {
  word=WAIT
  while [ "$word" = WAIT ]; do
    read -r word value <&3 || { echo "the connection was lost" >&2; exit 1; }
  done
  [ "$word" != ERR ] || { echo "refused: $value" >&2; exit 1; }
}

request() { echo "$1" >&3; receive; }

# Prints the lines of the listing that the last reply announced.
listing() { for ((i = 0; i < value; i++)); do read -r line <&3; echo "$line"; done; }

exec 3<> "/dev/tcp/$host/$port"
request "TEAM $TOKEN"
request "REGISTER$list"
echo "registered as entry $value"
request "MISSING $value"
for piece in $(listing); do
  request "PUT $piece"
  if [ "$word" = GO ]; then
    cat "$pieces/${piece#*:}" >&3
    receive
  fi
done

request STATUS
listing
