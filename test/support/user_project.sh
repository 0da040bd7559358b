# Makes a new project that has added the package, as a user would, and moves into it. A script
# sources this from the package's top. It sets $package to that folder, and $work to one that's
# removed when the script ends.

package=$PWD
work=$(mktemp -d)
trap 'rm -rf "$work"' EXIT

stet new "$work/user" tool empty
cd "$work/user"
stet add "$package" games/lookahead

# Prints one of the package's files, with its import written as a user would write it.
as_user() {
  sed 's|^import lookahead|import games/lookahead|' "$package/$1"
}

# Releases the program on standard input, which has to print the arguments, one on each line.
release() {
  cat >src/main.stet
  stet release
  out/main >"$work/printed"
  printf '%s\n' "$@" | diff - "$work/printed"
}
