#!/bin/sh
# Runs the built program with and without --sun.
set -eu

cat > mary.den <<'DEN'
# Mary had a little lamb, over a bass and a plucked middle part.
e\\/ | e==- | d==- | eg=- | e\\/ | e=== | d=/\ | @--.
    G,-C- | G,-D. | C-G,- | C--.
        E.G= | E.C'. | D.G= | E--.
DEN

# A den that leaps and rests makes the files that it made before there was --sun.
"$PROGRAM" mary.den --wav mary.wav --svg mary.svg > mary.story
sha256sum --check --quiet <<'SUMS'
1f5a9ccf65441604baec4a4fbe366ac7a646be6fa43356161f972b4b21945e0f  mary.story
edbc52d5d8b47289be42681104f8cf0753258c157f276406aab8f82094857eca  mary.wav
6e761080893560ea322b91e60bad0c89d9e7762c67047aa98d389ae95826d4cd  mary.svg
SUMS
