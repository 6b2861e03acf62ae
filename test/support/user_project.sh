# Makes a new tool that has added this package as README.md says, and moves into it. The
# scripts in test/ source this from the package's folder.

package=$PWD
project=$(mktemp -d)
trap 'rm -rf "$project"' EXIT

cd "$project"
stet new . tool empty
stet add "$package" local/tickid

# Lets the tool edit the sensor's file, as README.md says to.
allow_mark() {
  awk '{ print } /^limits / { print "  may edit mark" }' package.stet > allowed
  mv allowed package.stet
}

# Prints the block of README.md that follows the line `<!-- example: NAME -->`.
example() {
  awk -v marker="<!-- example: $1 -->" '
    /^```/ { inside = (previous == marker) }
    inside && !/^```/ { print }
    { previous = $0 }
  ' "$package/README.md"
}
