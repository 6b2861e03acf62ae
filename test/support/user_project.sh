# Makes an empty project that has added this package as README.md says, and moves into it. The
# scripts in test/ source this from the package's folder.

package=$PWD
project=$(mktemp -d)
trap 'rm -rf "$project"' EXIT

cd "$project"
mkdir src
grep '^stet ' "$package/package.stet" > package.stet
stet add "$package" local/tickid

# Prints the block of README.md that follows the line `<!-- example: NAME -->`.
example() {
  awk -v marker="<!-- example: $1 -->" '
    /^```/ { inside = (previous == marker) }
    inside && !/^```/ { print }
    { previous = $0 }
  ' "$package/README.md"
}
