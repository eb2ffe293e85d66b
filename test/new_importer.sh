# This isn't a test, but the setup for the scripts that try the package from another program. They
# source it at the package's top.

# Makes a program from standard input, adds the package to it and changes to its folder. The folder
# is removed when the script ends.
new_importer() {
  package=$PWD
  program=$(mktemp -d)
  trap 'rm -rf "$program"' EXIT
  cd "$program"

  stet new . tool empty < /dev/null
  cat > src/main.stet
  stet add "$package" me/overlap
}
