#!/bin/sh
# Tests the output and exit codes of the built program, $PROGRAM. It runs in an empty folder.
set -eu

# Runs a command, saves what it prints in the files out and err, and checks its exit code.
expect_exit() {
  expected_code=$1
  shift
  code=0
  "$@" > out 2> err || code=$?
  if [ "$code" != "$expected_code" ]; then
    echo "$*: expected exit code $expected_code, but got $code: $(cat err)"
    exit 1
  fi
}

expect_text() {
  grep -qF -- "$2" "$1" || { echo "expected '$2' in $1, but got: $(cat "$1")"; exit 1; }
}

mkdir in
cat > in/sheets.csv <<END
sheet,lot,analyst,sown_on,healthy_percent,abnormal_percent,dead_percent,ungerminated_percent,retest_of
A,L1,Ann,2026-03-01,88,,,,
END
printf 'sheet,tray,seeds,ungerminated,divided_from\nA,1,50,,\n' > in/trays.csv
printf 'sheet,tray,date,healthy,abnormal,dead\nA,1,day 4,21,,1\nA,1,day 7,44,3,3\n' > in/counts.csv

expect_exit 0 "$PROGRAM" in converted
expect_text converted/observations.csv A,1,2026-03-08,23,3,2

expect_exit 3 "$PROGRAM" in converted
expect_text err exists

# Nor is an empty folder, a file or a broken link replaced.
mkdir empty
echo kept > file
ln -s nowhere link
for name in empty file link; do
  expect_exit 3 "$PROGRAM" in $name
  expect_text err exists
done
rmdir empty
expect_text file kept
test "$(readlink link)" = nowhere

expect_exit 2 "$PROGRAM" missing other
expect_text err 'no such file or folder'

# Rulings that are out of reach aren't taken for none.
ln -s moved.csv in/rulings.csv
expect_exit 2 "$PROGRAM" in other
expect_text err 'rulings.csv": no such file or folder'
rm in/rulings.csv
mkdir in/rulings.csv
expect_exit 2 "$PROGRAM" in other
expect_text err rulings.csv
rmdir in/rulings.csv
test ! -e other

# Misnamed certificates stop the run. A real listing has to give the first name in byte order.
touch in/certificate.csv in/Certificates.csv in/CERTIFICATES_old.csv
expect_exit 2 "$PROGRAM" in other
expect_text err "'CERTIFICATES_old.csv', but certificates are read only from certificates.csv"
test ! -e other

# That holds even for a name that isn't UTF-8.
touch in/CERTIFICATEé "in/CERTIFICATE$(printf '\200')"
rm in/CERTIFICATES_old.csv
expect_exit 2 "$PROGRAM" in other
expect_text err 'CERTIFICATE\x{80}'

# Certificates that are out of reach aren't taken for none.
ln -s moved.csv in/certificates.csv
expect_exit 2 "$PROGRAM" in other
expect_text err 'certificates.csv": no such file or folder'
test ! -e other

expect_exit 0 "$PROGRAM" --help
expect_text out usage
