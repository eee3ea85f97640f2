#!/bin/sh
# Runs README.md's example from a module of its own, with and without vendoring. It runs in the
# package's folder, and builds a copy, since hosts.sh is using go/lib at the same time.
set -eu

work=$(mktemp -d)
trap 'rm -rf "$work"' EXIT
mkdir -p "$work/package/go" "$work/plain"
cp -R ./*.stet distributor "$work/package"
cp go/go.mod go/*.go go/*.c "$work/package/go"
sed -n '/^```go$/,/^```$/p' README.md | sed '/^```/d' > "$work/plain/main.go"
cd "$work"

build_library() {
  (cd package && stet build credit.stet --lib c -o go/lib)
}

# Runs the module in a folder, and compares what it prints with the other arguments, a line each.
expect_lines() {
  (cd "$1" && go run .) > printed
  shift
  printf '%s\n' "$@" | diff - printed
}

build_library
(cd plain && go mod init example && go mod edit -require credit@v0.0.0 -replace "credit=$work/package/go")
expect_lines plain '[{1 10}]' '[]' '[{2 7}]'

cp -R plain vendored
(cd vendored && go mod vendor)
diff -r package/go/lib vendored/vendor/credit/lib
mv package out_of_reach
expect_lines vendored '[{1 10}]' '[]' '[{2 7}]'
mv out_of_reach package

# The program that doesn't vendor picks up a rebuilt library, in which the first id is 101.
sed 's/last_id: BrokerId = 0/last_id: BrokerId = 100/' package/distributor/books.stet > edited
mv edited package/distributor/books.stet
build_library
expect_lines plain '[{101 10}]' '[]' '[{102 7}]'
