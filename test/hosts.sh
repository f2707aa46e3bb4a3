#!/bin/sh
# Builds the library and its C caller, and tests them. It runs in the package's folder.
set -eu

stet build --lib c niqqud.stet -o dist/c
cc -O2 -Wall -Wextra -Werror -iquote dist/c hosts/c/sheets.c dist/c/libniqqud.a -pthread -o dist/sheets
cc -O2 -Wall -Wextra -Werror -iquote dist/c hosts/c/test_going_on.c dist/c/libniqqud.a -pthread \
  -o dist/test_going_on
cc -g -fsanitize=address,undefined -fno-sanitize-recover=all -Wall -Wextra -Werror -iquote dist/c \
  hosts/c/test_api.c dist/c/niqqud_rt.c dist/c/libniqqud.a -pthread -o dist/test_api

dist/test_api
SHEETS=dist/sheets GOING_ON=dist/test_going_on python3 -B hosts/c/test_sheets.py
