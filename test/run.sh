#!/bin/sh
# Runs the built program, $PROGRAM, in an empty folder.
set -e

# Plays a whole game through pipes by following the hints. Each answer waits for its prompt, so this
# would time out if a prompt were left in a buffer.
follow_hints() {
  mkfifo answers
  timeout 50 "$PROGRAM" "$1" --town "$2" --level easy < answers | {
    next=hint
    while IFS= read -r line; do
      printf '%s\n' "$line" >&3
      case $line in
        "Try: "*) next=${line#Try: } ;;
        *"What now"*) echo "$next"; next=hint ;;
      esac
    done
  } > answers 3> out
  rm answers
}

follow_hints gossip 1
grep -q 'THE GOSSIP WINS' out
follow_hints clerk 2
grep -q 'THE CLERK WINS' out

# Hints aren't perfect play. In town 1, the Clerk who follows them loses by one vote.
follow_hints clerk 1
grep -q 'Votes against her: 13\.' out

# A town's number is enough to repeat a game.
"$PROGRAM" watch > first
number=$(sed -n 's/.*pass --town \([0-9]*\)\./\1/p' first)
"$PROGRAM" watch --town "$number" > second
cmp first second

# Input that can't be read, such as a folder, exits with 1.
status=0
"$PROGRAM" gossip --town 1 < . > out 2> errors || status=$?
test "$status" = 1
grep -q '^limping-correction: "standard input"' errors

# Output that's closed from the start exits with 101.
status=0
"$PROGRAM" watch --town 1 >&- 2> errors || status=$?
test "$status" = 101

# A pipe whose reader has gone exits quietly with 141. The shell is the only reader that this pipe
# ever has, and it stops being one before the program starts.
mkfifo abandoned
exec 4<> abandoned 5> abandoned 4<&-
status=0
"$PROGRAM" watch --town 1 >&5 2> errors || status=$?
exec 5>&-
test "$status" = 141
test ! -s errors

# A 20 MB line, bytes that aren't text and a flood of nonsense don't use up a visit.
{
  head -c 20000000 /dev/zero
  printf '\ntell \377\376\n'
  yes honk | head -n 100000
} | "$PROGRAM" gossip --town 1 > out
test "$(grep -c 'Day 1, 2 visits left' out)" = 100003

# Rehearsals are unlimited, and a line of five million tries is just one mistake.
{
  yes try | head -n 5000000 | tr '\n' ' '
  echo
  yes 'try end' | head -n 20000
  echo drop
} | "$PROGRAM" gossip --town 1 > out
test "$(grep -c '^Only a visit or end can follow try' out)" = 1
test "$(grep -c '^Believers at the vote' out)" = 20000
test "$(grep -c '^Day 1, 2 visits left' out)" = 3

# A command with a million names is refused as a whole, though its first two visits could be made.
{
  printf 'embellish '
  yes basil | head -n 1000000 | tr '\n' ' '
  echo
} | "$PROGRAM" gossip --town 8 > out
test "$(grep -c '^You have only 2 visits left today' out)" = 1
test "$(grep -c '^Day 1, 2 visits left' out)" = 2

# One word that isn't a name is found among a million that are.
{
  printf 'embellish '
  yes basil | head -n 1000000 | tr '\n' ' '
  echo zed
} | "$PROGRAM" gossip --town 8 > out
test "$(grep -c '^Not all of those words are names' out)" = 1
test "$(grep -c '^Day 1, 2 visits left' out)" = 2
