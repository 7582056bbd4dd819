#!/bin/sh
# Tests and development builds run vector code a lane at a time. This runs what users get instead:
# the best version that this processor has, and then the best one without AVX-512.
set -eu

stet test --optimized

stet build tests/built_answers.stet --dev -o tmp/built_answers
tmp/built_answers > tmp/answers.txt
grep -q '"root"' tmp/answers.txt

for flag in "" --no-avx512; do
  stet build tests/built_answers.stet $flag -o tmp/built_answers
  tmp/built_answers > tmp/optimized_answers.txt
  cmp tmp/answers.txt tmp/optimized_answers.txt

  stet build tests/built_search.stet $flag -o tmp/built_search
  tmp/built_search
done
