#!/bin/sh
# Tests the output and exit codes of the built program, $PROGRAM. It runs in an empty folder.
set -eu

# Runs a command, saves what it prints in the files out and err, and checks its exit code.
expect_exit() {
  expected_code=$1
  shift
  code=0
  "$@" > out 2> err || code=$?
  if [ "$code" != "$expected_code" ]; then
    echo "$*: expected exit code $expected_code, but got $code: $(cat err)"
    exit 1
  fi
}

expect_text() {
  grep -qF -- "$2" "$1" || { echo "expected '$2' in $1, but got: $(cat "$1")"; exit 1; }
}

# Writes the file batch, from the milk's weight, the skim on hand, the capacity and the target.
write_batch() {
  cat > batch <<END
milk_weight = $1
milk_fat = 3.8
milk_protein = 3.2
cream_fat = 40
cream_protein = 2
skim_fat = 0.05
skim_protein = 3.4
skim_on_hand = $2
vat_capacity = $3
target_ratio = $4
END
}

write_batch 1000 200 1200 0.95
expect_exit 0 "$PROGRAM" batch
expect_text out 'remove 11.389 kg of cream'
expect_text out 'add 122.297 kg of skim'

if [ -w /dev/full ]; then
  expect_exit 3 sh -c '"$PROGRAM" batch > /dev/full'
  expect_text err 'the output is incomplete'
fi

write_batch 1000 200 1200 0.7
expect_exit 1 "$PROGRAM" batch
expect_text out 'Neither method can reach the target.'

# The largest numbers that a batch can have.
most=9223372036854775.807
write_batch $most $most $most 0.95
expect_exit 0 "$PROGRAM" batch
expect_text out 'remove 105043959308623.836 kg of cream'
expect_text out "overflows the vat's capacity ($most kg)"

write_batch $most $most $most 1000000
expect_exit 0 "$PROGRAM" batch
expect_text out 'No amount of this skim gives the target ratio.'

# The target is the skim's own ratio, so coming close takes far more than any weight in a batch.
write_batch $most $most $most 68
expect_exit 0 "$PROGRAM" batch
expect_text out "It would take 9414517198946554180824.268 kg of skim, more than the skim on hand"

# The largest fill, and the most cream.
write_batch $most $most $most 0.95
echo "fill_weight = $most" >> batch
expect_exit 0 "$PROGRAM" batch
expect_text out 'It would take 9329626112019441.670 kg of milk, more than the milk on hand'
expect_text out 'add 1005071770129025.404 kg of skim'

write_batch $most $most $most 0.79
printf 'fill_weight = %s\ncream_on_hand = %s\n' $most $most >> batch
expect_exit 0 "$PROGRAM" batch
expect_text out 'add 61286920709351.151 kg of cream'

# The largest batch on a scale, and the largest step.
write_batch $most $most $most 0.95
echo "scale_step = 0.5" >> batch
expect_exit 0 "$PROGRAM" batch
expect_text out 'remove 105043959308624.000 kg of cream'

write_batch $most $most $most 68
echo "scale_step = $most" >> batch
expect_exit 1 "$PROGRAM" batch
expect_text out "Steps of $most kg are too coarse"
expect_text out "It would take 9414517198946554180824.268 kg of skim, more than the skim on hand"

# The nearest amount, for the largest batch on a scale that's too coarse.
write_batch $most $most $most 0.95
echo "scale_step = 2e14" >> batch
expect_exit 1 "$PROGRAM" batch
expect_text out 'The nearest is 200000000000000.000 kg of cream, which would give 1.0764.'
expect_text out "Landing on it would also overflow the vat's capacity ($most kg)"

expect_exit 2 "$PROGRAM" missing
expect_text err 'no such file or folder'

expect_exit 0 "$PROGRAM" --help
expect_text out usage
