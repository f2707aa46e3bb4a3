#!/bin/sh
# Builds the library and its C caller, and tests them. It runs in the package's folder.
set -eu

stet build --lib c niqqud.stet -o dist/c
cc -O2 -Wall -Wextra -Werror -iquote dist/c hosts/c/sheets.c dist/c/libniqqud.a -pthread -o dist/sheets
SHEETS=dist/sheets python3 -B hosts/c/test_sheets.py
