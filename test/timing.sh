# Shared by the scripts that time a run. It has no #! line, as it isn't a test itself.

# Mends a file under schema.json, with its output in out. Each large file takes a second or two, and
# would take minutes if time grew with the square of the size.
mend_in_time() {
  started=$(date +%s)
  "$PROGRAM" schema.json "$1" > out
  [ $(($(date +%s) - started)) -lt 30 ]
}
