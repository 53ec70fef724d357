#!/bin/sh
# Tests the output and exit codes of the built program, $PROGRAM. It runs in an empty folder.
set -eu

# Runs a command, saves what it prints in the files out and err, and checks its exit code.
expect_exit() {
  expected_code=$1
  shift
  code=0
  "$@" > out 2> err || code=$?
  if [ "$code" != "$expected_code" ]; then
    echo "$*: expected exit code $expected_code, but got $code: $(cat err)"
    exit 1
  fi
}

expect_text() {
  grep -qF -- "$2" "$1" || { echo "expected '$2' in $1, but got: $(cat "$1")"; exit 1; }
}

cat > catalog.json <<'END'
{"supplier": "Müller", "models": [{
  "id": "F1", "name": "Filler", "station": "filler", "price_eur": 1000.50,
  "capacity_per_hour": {"jar": 1000}, "reject_percent": 10, "utilities": {"power_kw": 2},
  "inlet": {"height_mm": 900}, "outlet": {"height_mm": 900}
}]}
END

write_order() {
  cat > order.json <<END
{"offer_number": "1", "date": "2027-01-07", "customer": "Ann", "product": "jar",
 "target_per_hour": $1, "stations": [{"station": "filler"}]}
END
}

write_order 901
expect_exit 1 "$PROGRAM" catalog.json order.json
expect_text err 'the best model gives 900'

write_order 900
expect_exit 0 "$PROGRAM" catalog.json order.json
expect_text out '1,000.50 EUR'

expect_exit 0 "$PROGRAM" catalog.json order.json --out pack
expect_text pack/offer.html '1,000.50 EUR'
expect_text pack/technical-sheet.html 'limited to 900 per hour by the filler F1'
expect_text pack/utilities.html 'Power (kW)'
expect_exit 3 "$PROGRAM" catalog.json order.json -o pack
expect_text err 'exists'

if [ -e /dev/full ]; then
  expect_exit 4 sh -c '"$PROGRAM" catalog.json order.json -o kept > /dev/full'
  expect_text err "made the folder kept, but couldn't print the summary"
  cmp kept/offer.html pack/offer.html
fi

expect_exit 2 "$PROGRAM" catalog.json missing
expect_text err 'no such file or folder'

expect_exit 0 "$PROGRAM" --help
expect_text out usage
