#!/bin/sh
# The built server refuses to start with a bad setting, and says which, but shows no token.
set -e

# Usage: refuses WORD TOKENS [OPTION…]
refuses() {
  word=$1 tokens=$2
  shift 2
  code=0
  TOKENS=$tokens timeout 10 "$PROGRAM" --listen "127.0.0.1:$PORT" "$@" 2>errors || code=$?
  cat errors
  test "$code" = 2
  grep -q -e "$word" errors
  if grep -q -e secret-token -e 7351 -e 0000 errors; then exit 1; fi
}

refuses TOKENS ''
refuses automation north:north-secret-token
refuses letters 'automation:automation-secret-token,studio one:north-secret-token'
refuses heartbeat-timeout automation:automation-secret-token --heartbeat-timeout 0s
refuses '16 to 1,018 bytes' automation:automation-secret-token,north:7351
refuses '16 to 1,018 bytes' "automation:$(printf %01019d 0)"
refuses '16 to 1,018 bytes' '{"automation-secret-token": "automation", "7351": "north"}'
refuses JSON '{"automation-secret-token": "automation", "7351": "north"'
refuses pairs automation:automation-secret-token,7351
refuses 'begin with' automation:automation-secret-token --playout ''
refuses 'in TOKENS' automation:automation-secret-token --playout automation,automation-secret-token
refuses twice automation:automation-secret-token --playout automation,automation

with_van=automation:automation-secret-token,van:the-van-secret-token
refuses 'takes a list' $with_van --studio-timeout ''
refuses 'takes a list' $with_van --studio-timeout the-van-secret-token
refuses 'each time' $with_van --studio-timeout van=the-van-secret-token
refuses 'a studio in TOKENS' $with_van --studio-timeout the-van-secret-token=8s
refuses 'a studio in TOKENS' $with_van --studio-timeout van=8s --playout automation,van
refuses twice $with_van --studio-timeout van=8s,van=8s
refuses studio-timeout $with_van --studio-timeout van=8s --studio-timeout van=8s
