#!/bin/sh
# Plays whole weeks through the built program, and gives it odd input.
set -e

# A week that's played to its end lists all 21 bones, and is the same each time.
for day in 1 2 3 4 5 6 7; do
  printf 'go door\n\n\nfake f3\n\n\nbury g5\n\n\nwatch\nnotes\nrest\n'
done > moves
"$PROGRAM" --seed 3 < moves > first
"$PROGRAM" --seed 3 < moves > second
cmp first second
grep -q '^Sunday: ' first
test "$(sed -n '/^THE WEEK IS OVER/,$p' first | grep -c '([1-5])')" = 21
tail -n 1 first | grep -q ' with [0-9]* points'

# With no seed, it says which week it chose, and that week can be played again.
"$PROGRAM" < moves > fresh
seed=$(sed -n 's/^This is week \([0-9]*\)\.$/\1/p' fresh)
"$PROGRAM" --seed "$seed" < moves | cmp - fresh

# Bad text and a 20 MB line are shrugged off, and a line may end with CR LF.
{ printf '\377\376\n'; yes 'go ' | tr -d '\n' | head -c 20000000; printf '\nwait\r\n'; } |
  "$PROGRAM" --seed 3 > odd
test "$(grep -c '^You tilt your head' odd)" = 2
grep -q '^Monday: 29 turns' odd

status=0
"$PROGRAM" --seed soon < /dev/null > out 2> error || status=$?
test "$status" = 2
test ! -s out
grep -q 'has to be an integer' error
