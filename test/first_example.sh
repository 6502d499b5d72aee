#!/bin/sh
# Follows README.md's "Using it" from a project of its own, with the page's own program and output.
set -eu

package=$PWD
work=$(mktemp -d)
trap 'rm -rf "$work"' EXIT

# Prints the page's first block in the language $1.
readme_block() {
  sed -n "/^\`\`\`$1\$/,/^\`\`\`\$/p" "$package/README.md" | sed '1d; /^```$/,$d'
}

stet new "$work/host" tool empty > /dev/null
cd "$work/host"
stet add "$package" local/playout > /dev/null
readme_block stet > src/main.stet

output=$(stet run)
[ "$output" = "$(readme_block text)" ] || { printf 'printed:\n%s\n' "$output"; exit 1; }
