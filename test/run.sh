#!/bin/sh
# Tries the built program, $PROGRAM, in an empty folder.
set -e

# A morning without a seed can be replayed from the seed that it prints.
printf 'bid 50 60\nnoon\n' > moves
"$PROGRAM" < moves > first
seed=$(sed -n '1s/.*(seed \([0-9]*\))/\1/p' first)
"$PROGRAM" --seed "$seed" < moves > second
diff first second
grep -q 'won the morning' first

# The largest price can be weighed, even for a holder who has had coins already, and is refused as an offer.
most=72057594037927936
printf 'accept osip\nweigh sell 1 fen %s\nsell 1 fen %s\nquit\n' $most $most | "$PROGRAM" --seed 1 > largest
grep -q "change your purse by $most now" largest
grep -q 'Fen can only spare' largest

# A lone number is refused however long it is, and so are the largest terms that can be asked.
{ head -c 10000000 /dev/zero | tr '\0' 9; printf '\nask marta %s 100\nquit\n' $most; } | "$PROGRAM" --seed 1 > number
grep -q '^To bid, type bid CASH SHARE' number
grep -q 'Marta can only find' number

# A huge line, or one that isn't text, is refused like any other.
{ head -c 10000000 /dev/zero; printf '\n\377\376\nquit\n'; } | "$PROGRAM" > refused
test "$(grep -c "I didn't follow that" refused)" = 2
