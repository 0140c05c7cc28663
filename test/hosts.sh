#!/bin/sh
# Builds the library for C, and runs its callers. It starts in the package's folder.
set -eu

stet build --lib c warranty.stet -o dist/c

compile() {
  cc -O2 -Wall -Wextra -Werror -iquote dist/c "hosts/c/$1.c" dist/c/warranty_rt.c \
    dist/c/warranty_try.c dist/c/libwarranty.a -pthread -o "dist/$1"
}

compile claims_job
dist/claims_job > dist/claims_job.out
diff hosts/c/claims_job.expected dist/claims_job.out

compile boundary_test
dist/boundary_test
