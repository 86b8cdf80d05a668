#!/bin/sh
# Checks how the built program, $PROGRAM, refuses a bad setup. Nothing listens at $URL.
set -eu

expect_failure() {
  expected_code=$1
  expected_text=$2
  shift 2
  code=0
  env CONTROLLER_URL="$URL" ROUTER_URL="$URL" "$@" > out 2> err || code=$?
  if [ "$code" != "$expected_code" ] || [ -s out ] || ! grep -qF -- "$expected_text" err; then
    echo "$*: expected $expected_code and '$expected_text', but got $code: $(cat out err)"
    exit 1
  fi
}

expect_failure 2 "doesn't exist" "$PROGRAM" --trust missing.pem
expect_failure 2 "needs ROUTER_URL to be https" ROUTER_URL=http://192.0.2.1 ROUTER_TOKEN=x "$PROGRAM"
expect_failure 3 "can't get the list of switches" "$PROGRAM"
"$PROGRAM" --help | grep -qF CONTROLLER_URL
