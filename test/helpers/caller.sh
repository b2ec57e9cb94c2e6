# For scripts that use the package as another program would. They start in the package's folder.

package=$PWD
scratch=$(mktemp -d)
trap 'rm -rf "$scratch"' EXIT

# Makes a program from the source on standard input, adds the package as README.md says, releases it
# with nothing cached, and checks that it prints $1.
release_and_run() (
  cd "$(mktemp -d "$scratch/XXXXXX")"
  stet new . tool empty </dev/null
  stet add "$package" kitchen/variations </dev/null
  cat >src/main.stet

  # Proving takes every core, and other scripts time themselves.
  nice -n 19 stet release --fresh -o out/caller
  printed=$(out/caller)
  if [ "$printed" != "$1" ]; then
    printf 'It printed:\n%s\nIt should have printed:\n%s\n' "$printed" "$1" >&2
    exit 1
  fi
)
