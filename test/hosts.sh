#!/bin/sh
set -eu
# Builds the library for C, and runs the C tests, the sample caller and README.md's example.

stet build --lib c mender.stet -o dist/c
for program in api_test listen example; do
  cc -O2 -Wall -Wextra -iquote dist/c "hosts/c/$program.c" dist/c/mender_rt.c dist/c/mender_try.c \
    dist/c/libmender.a -pthread -o "dist/$program"
done

dist/api_test
dist/listen < hosts/c/sample.txt > dist/sample.out
diff hosts/c/sample.expected dist/sample.out

# A broken UTF-8 sequence costs one character, and the end of the input ends the copy.
printf 'ZCZCZCZC #0001 #0001 #0001\nජල \340\266GO' | dist/listen > dist/broken.out
test "$(tail -n 1 dist/broken.out)" = '[ජල �GO][...]'

# README.md shows the example as it is, and what it really prints.
readme_block() { sed -n "/^\`\`\`$1\$/,/^\`\`\`\$/p" README.md | sed '1d;$d'; }
readme_block c | diff - hosts/c/example.c
dist/example > dist/example.out
readme_block text | diff - dist/example.out
