# A script in test/ sources this to move into an empty program that has added the package. The
# package's folder is then in $package, and the program is removed when the script ends.
package=$PWD
folder=$(mktemp -d)
trap 'rm -rf "$folder"' EXIT

stet new "$folder/app" tool empty
cd "$folder/app"
stet add "$package" local/jagged
