#!/bin/sh
# Checks that the den is never overwritten, however it arrives and whatever else it's called.
. "$(dirname "$0")/helpers.sh"

start_afresh
echo '@/' > my.den
ln -s my.den soft.den
ln my.den hard.den
for operand in my.den soft.den -; do
  for option in --wav --svg; do
    for output in my.den soft.den hard.den; do
      check_refused 'is the den itself' "$operand" "$option" "$output" < my.den
      test "$(cat "$output")" = '@/'
    done
  done
done

# The command can't tell which file these standard inputs come from.
check_is_kept() {
  check_refused my.den - --svg my.den
  test "$(tail -n 1 my.den)" = '@/'
}

start_afresh
printf 'A heading\n@/\n' > my.den
tail -n 1 my.den | check_is_kept
{ read -r heading; check_is_kept; } < my.den

start_afresh
echo '@/' > my.den
check_is_kept <> my.den
