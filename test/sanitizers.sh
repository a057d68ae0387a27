#!/bin/sh
# Runs the C module and its glue under AddressSanitizer, LeakSanitizer and UBSan. Any report fails.
set -eu

project=$(dirname "$0")/..

build() {
  ${CC:-cc} -g -O1 -no-pie -fsanitize=address,undefined -fno-sanitize-recover=all "$@"
}

echo 'int main(void) { return 0; }' > empty.c
if ! { build empty.c -o empty && ./empty; }; then
  echo "this machine's C compiler can't build and run a program with sanitizers" > "$SKIP_FILE"
  exit 0
fi

# The glue is copied, so that it gets the stand-in stet.h even if an editor's is beside it in src/.
cp "$project/src/legacy.c" .
build -I. -I"$project/test/sanitized" -I"$project/legacy" "$project/test/sanitized/stress.c" -o stress
./stress
