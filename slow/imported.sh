#!/bin/sh
# Proves and runs README.md's program in a project of its own. That proves this package's claims
# again, and assumes less than `stet prove` does here. Run it from the package's folder.
set -e
package=$(pwd)
project=$(mktemp -d)
trap 'rm -rf "$project"' EXIT

stet new "$project/user" tool empty
cd "$project/user"
printf '  may read rehearsal.vtt\n  may read rehearsal-32.bdf\n  may edit frame.yuv\n' >> package.stet
stet add "$package" stage/captions
sed -n '/^```stet/,/^```$/p' "$package/README.md" | grep -v '^```' > src/main.stet
cp "$package/demo/rehearsal-32.bdf" "$package/demo/rehearsal.vtt" .

stet prove
stet prove deps
stet build -o tmp/user
tmp/user
[ "$(wc -c < frame.yuv)" -eq 1382400 ]
