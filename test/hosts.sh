#!/bin/sh
# Builds the library and its C callers, and tests them. It runs in the package's folder.
set -eu

build() {
  cc -Wall -Wextra -Werror -iquote dist/c -iquote hosts/c "$@" dist/c/libniqqud.a -pthread
}

stet build --lib c niqqud.stet -o dist/c
build -o dist/sheets -O2 hosts/c/sheets.c
build -o dist/mender_driver -O2 hosts/c/tests/mender_driver.c
build -o dist/test_api -g -fsanitize=address,undefined -fno-sanitize-recover=all \
  hosts/c/tests/test_api.c dist/c/niqqud_rt.c

dist/test_api
SHEETS=dist/sheets MENDER_DRIVER=dist/mender_driver python3 -B -m unittest discover hosts/c/tests
