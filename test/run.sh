#!/bin/sh
# Tests the built program, $PROGRAM, with real files and processes. It runs in an empty folder.
set -eu

"$PROGRAM" q add hello echo -n hello
"$PROGRAM" q report | grep -qx '  hello'
