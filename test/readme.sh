#!/bin/sh
# Runs each of README.md's programs as a user would, and compares what it prints with the output
# that's shown below it.

. test/helpers/project.sh

# Prints the nth block of code in a language.
block() {
  awk -v fence="\`\`\`$1" -v wanted="$2" '
    /^```/ { is_inside = ($0 == fence && ++count == wanted); next }
    is_inside
  ' "$package/README.md"
}

program_count=$(grep -c '^```stet$' "$package/README.md")
for number in $(seq "$program_count"); do
  block stet "$number" > src/main.stet
  stet run > printed
  block text "$number" | diff - printed
done
