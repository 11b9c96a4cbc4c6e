# Other scripts source this. It leaves them in a new, temporary project that has added the package,
# and sets $package to the package's folder.
package=$PWD
project=$(mktemp -d)
trap 'rm -rf "$project"' EXIT
cd "$project"
stet new . tool empty
stet add "$package" acme/patterns
rm -f src/main.tests
