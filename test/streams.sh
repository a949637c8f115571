#!/bin/sh
# Sends the outputs to standard output, standard error and /dev/null.
. "$(dirname "$0")/helpers.sh"

# Begins a check with a den, its usual story and sampler, and a log that has a heading.
start_with_a_log() {
  start_afresh
  echo '@/' > my.den
  "$PROGRAM" my.den --svg expected.svg > expected.story
  echo 'A heading' > log
}

# A sampler that's sent to standard output has nothing after it, and the story isn't lost.
start_with_a_log
"$PROGRAM" my.den --svg /dev/stdout 2> story | cat > piped.svg
cmp piped.svg expected.svg
cmp story expected.story
for name in /dev/stdout /dev/fd/1 redirected.svg; do
  "$PROGRAM" my.den --svg "$name" 2> story > redirected.svg
  cmp redirected.svg expected.svg
  cmp story expected.story
done

# The story stays on standard output if the sampler is only thrown away.
start_with_a_log
"$PROGRAM" my.den --svg /dev/null 2> errors > /dev/null
test ! -s errors

# The sound may be thrown away too, and a sampler is added to whatever standard output has.
start_with_a_log
"$PROGRAM" my.den --wav /dev/null --svg /dev/stdout >> log 2> story
{ echo 'A heading'; cat expected.svg; } | cmp - log

# A sampler is also added by another descriptor for standard output, and to standard error.
start_with_a_log
"$PROGRAM" my.den --wav /dev/null --svg /dev/fd/3 >> log 3>&1 2> story
"$PROGRAM" my.den --wav /dev/null --svg /dev/stderr 2>> log > story
{ echo 'A heading'; cat expected.svg expected.svg; } | cmp - log

# Takes an option and its file. Unlike check_refused, it leaves standard output to its caller.
check_log_is_kept() {
  check_exits_with_2 "$PROGRAM" my.den "$1" "$2" 2> refusal
  grep -qF "$2" refusal
  test "$(cat log)" = 'A heading'
}

# Any other way to the log would replace it, even if standard output goes there too.
start_with_a_log
ln -s log log.link
for option in --wav --svg; do
  for name in log log.link "/dev/..$PWD/log" /dev/fd/4/log; do
    check_log_is_kept "$option" "$name" 4< . >> log
  done
  check_log_is_kept "$option" /dev/fd/3 3>> log
  check_log_is_kept "$option" /dev/stdin < log
done
