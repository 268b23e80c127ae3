#!/bin/sh
# Runs each example in README.md in a program that imports the package, as a user's would. It fails
# unless an example prints just what the comments in its `main` say.
set -eu

package=$PWD
project=$(mktemp -d)
trap 'rm -rf "$project"' EXIT
cd "$project"
stet new . tool empty > /dev/null
stet add "$package" scope/previews > /dev/null

example() {
  awk -v wanted="$1" '/^```/ { is_in = /stet/ && ++count == wanted; next } is_in' "$package/README.md"
}

for number in $(seq "$(grep -c '^```stet' "$package/README.md")"); do
  example "$number" > src/main.stet

  # The later examples use the first one's `Value` and `describe`.
  if [ "$number" -gt 1 ]; then
    example 1 | sed '/^import/d; /^fn main/,$d' >> src/main.stet
  fi

  stet run src/main.stet > printed
  example "$number" | sed -n '/^fn main/,$s|.*  // ||p' > expected
  diff expected printed
done
