#!/bin/sh
# Adds the package to a new program, as README.md says to, and releases README.md's example there
# under the strictest `must` lines. An importer proves the package's guards and loops again, and
# takes less for granted than the package's own `stet prove` does.
set -e
package=$PWD
scratch=$(mktemp -d)
trap 'rm -rf "$scratch"' EXIT
cd "$scratch"
stet new manager tool empty
cd manager

# It exits with 3 until the package has its grant.
stet add "$package" devices/hotplug || [ $? = 3 ]
echo "  may reveal" >> package.stet

printf 'must not panic\nmust terminate\n\n' > src/main.stet
sed -n '/^```stet$/,/^```$/p' "$package/README.md" | grep -v '^```' >> src/main.stet
stet release
[ "$(out/main)" = "attach on port 1" ]
