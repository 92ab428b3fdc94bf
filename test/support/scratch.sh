# The scripts in test/ source this. It adds the package to a new program, as README.md says to, and
# leaves them in that program's folder, which is removed when they end.
package=$PWD
scratch=$(mktemp -d)
trap 'rm -rf "$scratch"' EXIT
cd "$scratch"
stet new manager tool empty
cd manager

# It exits with 3 until the package has its grant.
stet add "$package" devices/hotplug || [ $? = 3 ]
echo "  may reveal" >> package.stet

# Prints the code block of README.md whose opening fence ends in file=NAME. Fails if there's none.
readme_block() {
  awk -v name="file=$1" '
    /^```/ { inside = $NF == name; found += inside; next }
    inside
    END { if (found != 1) { print "README.md needs one block with " name > "/dev/stderr"; exit 1 } }
  ' "$package/README.md"
}
