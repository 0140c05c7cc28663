#!/bin/sh
# Builds the library for C, and runs its callers. It starts in the package's folder.
set -eu

stet build --lib c warranty.stet -o dist/c

compile() {
  cc -O2 -Wall -Wextra -Werror -iquote dist -iquote dist/c -iquote hosts/c "$1" dist/c/warranty_rt.c \
    dist/c/warranty_try.c dist/c/libwarranty.a -pthread -o "dist/$(basename "$1" .c)"
}

# With its output sent to a full disk, the command has to write one line about it and exit with 1.
expect_lost_output() {
  status=0
  "$@" > /dev/full 2> dist/errors || status=$?
  if [ "$status" -ne 1 ] || [ "$(cat dist/errors)" != "Couldn't write the output" ]; then
    echo "$* lost its output, but exited with $status and said: $(cat dist/errors)" >&2
    exit 1
  fi
}

compile hosts/c/claims_job.c
dist/claims_job > dist/claims_job.out
diff hosts/c/claims_job.expected dist/claims_job.out
expect_lost_output dist/claims_job
# Without a buffer, each write fails at once and the last flush has nothing to report.
expect_lost_output stdbuf -o0 dist/claims_job

# People copy the code in README.md too. This prints what's in one language under one heading.
readme_code() {
  sed -n "/^##* $2\$/,/^##* /p" README.md | sed -n "/^\`\`\`$1\$/,/^\`\`\`\$/p" | grep -v '^```'
}

readme_code c "Deciding a claim" > dist/example.c
readme_code sh "Deciding a claim" > dist/example.sh
sh -e dist/example.sh > dist/example.out
echo "18000 6500 2500" | diff - dist/example.out
compile dist/example.c  # It has to build with no warnings too.
expect_lost_output dist/example

compile hosts/c/boundary_test.c
dist/boundary_test

readme_code c "Going on after a bad claim" > dist/readme_attempt.h
compile hosts/c/next_claim_test.c
# This has glibc spoil each block that's freed, so that a lost decision can't still look right.
GLIBC_TUNABLES=glibc.malloc.perturb=165:glibc.malloc.tcache_count=0 dist/next_claim_test
