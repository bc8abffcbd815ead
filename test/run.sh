#!/bin/sh
# Tests the output and exit codes of the built program, $PROGRAM. It runs in an empty folder.
set -eu

# Runs a command, saves what it prints in the files out and err, and checks its exit code.
expect_exit() {
  expected_code=$1
  shift
  code=0
  "$@" > out 2> err || code=$?
  if [ "$code" != "$expected_code" ]; then
    echo "$*: expected exit code $expected_code, but got $code: $(cat err)"
    exit 1
  fi
}

expect_text() {
  grep -qF -- "$2" "$1" || { echo "expected '$2' in $1, but got: $(cat "$1")"; exit 1; }
}

# This is README.md's first example, which is too large for an unoptimized test.
expect_exit 0 "$PROGRAM" "$(dirname "$0")/../examples/ketchup.csv" --min 1 --max 9
diff - out << 'END'
12 tasters, 3 recipes, 8 attributes
Exact: all 2,176,782,336 arrangements were counted.

attribute   current  less sugar  less salt          count        p     adj. count   adj. p  holds up
sweet          5.75        4.50       6.25      2,592,000  0.00120     18,695,196  0.00859  yes
sour           4.50        5.50       5.42      8,939,520  0.00411     61,744,770   0.0284  yes
thick          6.08        5.00       5.75    119,098,368   0.0548    551,245,860    0.254  no
salty          5.42        5.83       5.08    149,105,664   0.0685    551,245,860    0.254  no
aftertaste     3.75        3.58       3.17    415,494,144    0.191  1,084,953,924    0.499  no
spice          4.25        3.67       4.25    428,313,600    0.197  1,084,953,924    0.499  no
tomato         6.00        6.42       6.08  1,169,344,512    0.538  1,513,900,800    0.696  no
bitter         2.33        2.42       2.50  2,078,410,752    0.955  2,078,410,752    0.955  no

Differences that hold up at 0.05, allowing for 8 attributes: 2
END

printf 'taster,recipe,sweet\nAnn,old,1\nAnn,new,2\n' > in
expect_exit 0 "$PROGRAM" in
expect_text out '2 recipes'

expect_exit 1 "$PROGRAM" in --min -3 --max 1.5
expect_text err 'tastetest: line 3: sweet is 2, above the scale'

printf 'taster,recipe,sweet\nAnn,old,\n' > bad
expect_exit 1 "$PROGRAM" bad
expect_text err 'line 2: the score for sweet is missing'

expect_exit 2 "$PROGRAM" missing
expect_text err 'no such file or folder'

expect_exit 0 "$PROGRAM" --help
expect_text out usage
