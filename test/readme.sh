#!/bin/sh
# Runs README.md's examples as a new user would. Each Stet program has to print the text that
# follows it, and the shell commands have to leave the nightly job with its first night saved.
set -eu
export HISTORIES="$PWD"
folder=$(mktemp -d)
trap 'rm -rf "$folder"' EXIT
cd "$folder"

# This writes the blocks to 1.stet, 1.text, 2.stet and so on. An output has its program's number.
awk '
  /^```$/ { file = ""; next }
  /^```/ { kind = substr($0, 4); if (kind != "text") number++; file = number "." kind; next }
  file { print > file }
' "$HISTORIES/README.md"

stet new user tool empty
cd user
stet add "$HISTORIES" you/histories
for program in ../*.stet; do
  cp "$program" src/main.stet
  stet run > ../printed
  diff "${program%.stet}.text" ../printed
done

cd ..
sh -eu ./*.sh
grep -qF 'may edit .' job/package.stet
test -s job/catalog.history
test ! -e job/tonight.json
test ! -e job/waiting-1.json
