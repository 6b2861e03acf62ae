# Makes an empty project that has added this package as README.md says, and moves into it. The
# scripts in test/ source this from the package's folder.

package=$PWD
project=$(mktemp -d)
trap 'rm -rf "$project"' EXIT

cd "$project"
mkdir src
grep '^stet ' "$package/package.stet" > package.stet
stet add "$package" local/tickid

# Prints README.md's example with this number, counting from 1.
example() {
  awk -v wanted="$1" '/^```/ { inside = ($0 == "```stet" && ++seen == wanted); next } inside' \
    "$package/README.md"
}
