#!/bin/sh
# The README's example runs as shown, and prints what its comments say.
set -eu

folder=tmp/readme_example
mkdir -p "$folder"
trap 'rm -r "$folder"' EXIT

# Inside the package's own folder, it's imported without the scope that `stet add` gives it.
sed -n '/^```stet$/,/^```$/p' README.md |
  sed -e '/^```/d' -e 's|^import local/selector|import selector|' > "$folder/main.stet"
sed -n 's|.*Console\.print.*  // ||p' "$folder/main.stet" > "$folder/expected"
test -s "$folder/expected"

stet build "$folder/main.stet" --dev -o "$folder/main"
"$folder/main" > "$folder/printed"
diff "$folder/expected" "$folder/printed"
