# For scripts that use the package as another program would. They start in the package's folder.

package=$PWD
scratch=$(mktemp -d)
trap 'rm -rf "$scratch"' EXIT

# Prints README.md's block number $2 of those in language $1. Each example has a block of its output.
readme_block() {
  awk -v start="\`\`\`$1" -v wanted="$2" \
    '/^```$/ { copies = 0 } copies { print } $0 == start && ++seen == wanted { copies = 1 }' README.md
}

readme_examples() { seq "$(grep -c '^```stet$' README.md)"; }

# Makes a program from the source on standard input, adds the package as README.md says, and leaves
# the shell in its folder.
enter_new_program() {
  cd "$(mktemp -d "$scratch/XXXXXX")"
  stet new . tool empty </dev/null
  stet add "$package" kitchen/variations </dev/null
  cat >src/main.stet
}

# Checks that the command after $1 prints $1.
check_prints() {
  expected=$1
  shift
  printed=$("$@")
  if [ "$printed" != "$expected" ]; then
    printf 'It printed:\n%s\nIt should have printed:\n%s\n' "$printed" "$expected" >&2
    exit 1
  fi
}

# Releases the program on standard input with nothing cached, and checks that it prints $1.
release_and_run() (
  enter_new_program

  # Proving takes every core, and other scripts time themselves.
  nice -n 19 stet release --fresh -o out/caller
  check_prints "$1" out/caller
)
