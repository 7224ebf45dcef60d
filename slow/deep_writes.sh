#!/bin/sh
# Wording this many deep unread writes outlasts a test's time limit, so this takes about a minute.
# The origin has to be shown all the same. Run it from the project's top.
exec test/deep_output.sh --writes
