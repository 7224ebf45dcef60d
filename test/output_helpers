# For the scripts that write failing tests to $folder/failing.tests, and read what the runner prints.

mkdir -p tmp
folder=$(mktemp -d tmp/output.XXXXXX)
trap 'rm -r "$folder"' EXIT

# Runs the tests with these options. They have to fail.
run() {
  if stet test "$folder/failing.tests" "$@" > "$folder/output" 2>&1; then
    echo "with $*, the tests passed, though they have faults"
    exit 1
  fi
}

# The output has to contain the lines on standard input, together and in order.
shows() {
  wanted=$(cat)
  case $(cat "$folder/output") in
    *"$wanted"*) ;;
    *) printf 'expected:\n%s\n\nin:\n' "$wanted"; cat "$folder/output"; exit 1 ;;
  esac
}
