#!/bin/sh
# Releases each of README.md's programs as a user would, and checks that it prints what its comments
# show. A release can stop at a guard in the package that `stet run` and `stet prove` let pass.
set -eu
. test/new_importer.sh

# Prints the nth of README.md's blocks of code that begin with an import.
program_in_readme() {
  awk -v wanted="$1" '
    /^```/ { is_inside = 0 }
    previous == "```stet" && /^import/ { is_inside = (++count == wanted) }
    is_inside { print }
    { previous = $0 }
  ' README.md
}

for number in 1 2 3; do
  (
    new_importer <<END_OF_PROGRAM
$(program_in_readme "$number")
END_OF_PROGRAM
    stet release
    test "$(out/main)" = "$(sed -n 's|.*Console.print.*  // ||p' src/main.stet)"
  )
done
