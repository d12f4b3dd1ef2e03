#!/bin/bash
# Checks, on real sockets and a real disk, that what's confirmed survives a kill, and that SIGTERM
# stops the server. The test runner sets PROGRAM and PORT.
set -e
trap 'kill "$pid" 2> /dev/null || true' EXIT

# Opens a connection as file descriptor $1.
connect() { eval "exec $1<> /dev/tcp/127.0.0.1/$PORT"; }

start_server() {
  "$PROGRAM" --listen "127.0.0.1:$PORT" --data data &
  pid=$!
  for _ in $(seq 200); do
    (connect 3) 2> /dev/null && break
    sleep 0.1
  done
}

# Exits with an error unless the next line on descriptor $1 is $2.
hear() {
  read -r -t 20 line <&"$1" || line='nothing'
  [ "$line" = "$2" ] || { echo "expected '$2', but got '$line'"; exit 1; }
}

# Sends $2 on descriptor $1, and expects the reply $3.
ask() {
  printf '%s\n' "$2" >&"$1"
  hear "$1" "$3"
}

start_server
connect 3
ask 3 'SIGNUP ann correct horse' OK
connect 4
ask 4 'SIGNUP bob battery staple' OK
ask 4 'FOLLOW ann' OK
ask 3 'POST before' 'OK 1'
hear 4 'POST 1 ann :before'

kill -9 "$pid"
wait "$pid" 2> /dev/null || true
start_server
connect 3
ask 3 'LOGIN ann correct horse' OK
connect 4
ask 4 'LOGIN bob battery staple' OK
ask 3 'POST after' 'OK 2'
hear 4 'POST 2 ann :after'

kill "$pid"
wait "$pid" || { echo "the server didn't exit cleanly on SIGTERM"; exit 1; }
