# The checks that the scripts share. This has no #!, so it isn't run as a test itself.

# Expects the file to have this text in one of its lines, space for space.
expect_text() {
  grep -qF -- "$2" "$1" && return
  echo "expected '$2' in $1, which begins: $(head -c 600 "$1")"
  echo "and ends: $(tail -c 300 "$1")"
  exit 1
}

# Expects a table in the file to have these cells. They're written with one space between them,
# since a column's width depends on all the other rows.
expect_cells() {
  tr -s ' ' < "$1" > cells
  expect_text cells "$2"
}
