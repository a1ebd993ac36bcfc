#!/bin/sh
# Runs the README's examples in another project. An importer can do less with the package's types
# than its own tests can, so only this shows that it can print and save them.
set -eu
package=$PWD
work=$(mktemp -d)
trap 'rm -rf "$work"' EXIT

# Prints the README's block of this language and number.
block() {
  awk -v fence="\`\`\`$1" -v wanted="$2" '
    $0 == "```" { is_inside = 0 }
    is_inside { print }
    $0 == fence && ++count == wanted { is_inside = 1 }
  ' "$package/README.md"
}

stet new "$work/importer" tool empty
cd "$work/importer"
rm -f src/*.tests
stet add "$package" local/peerrank

for number in $(seq "$(grep -c '^```stet$' "$package/README.md")"); do
  block stet "$number" > src/main.stet
  stet run src/main.stet > "$work/printed"
  block text "$number" | diff - "$work/printed"
  if grep -q 'json\.decode' src/main.stet; then loader=$number; fi
done

# Users copy the example that loads a save, so it has to refuse a misspelled name, and say where.
misspelled='"eligibilty":[{"measure":"months","threshold":{"at_least":12}}]'
edit='.replace(`"ties"`, `'$misspelled',"ties"`)'
block stet "$loader" | sed "s/json\.encode([^)]*)/&$edit/" > src/main.stet
if stet run src/main.stet > "$work/printed" 2>&1; then
  echo "a misspelled name was loaded, and the example printed: $(cat "$work/printed")"
  exit 1
fi

grep 'rules\[0\]\.conditions\[0\].*eligibilty' "$work/printed"
