# What the scripts share. Each gets a new $folder, which is removed when the script ends.

mkdir -p tmp
folder=$(mktemp -d "$PWD/tmp/script.XXXXXX")
trap 'rm -r "$folder"' EXIT

# Makes the folder a project of its own, which adds the package and grants it nothing, and goes there.
become_an_importer() {
  package=$PWD
  cd "$folder"
  cp "$package/package.stet" .
  stet add "$package" local/scratch_buffer
}

# The rest is for scripts that write tests to $folder/failing.tests, and read what the runner prints.

# Runs the tests with these options. They have to fail.
run() {
  if stet test "$folder/failing.tests" "$@" > "$folder/output" 2>&1; then
    echo "with $*, the tests passed, though they have faults"
    exit 1
  fi
}

# The output has to contain the lines on standard input, together and in order.
shows() {
  wanted=$(cat)
  case $(cat "$folder/output") in
    *"$wanted"*) ;;
    *) printf 'expected:\n%s\n\nin:\n' "$wanted"; cat "$folder/output"; exit 1 ;;
  esac
}
