#!/bin/sh
# Tests the output and exit codes of the built program, $PROGRAM. It runs in an empty folder.
set -eu

# Runs a command, saves what it prints in the files out and err, and checks its exit code.
expect_exit() {
  expected_code=$1
  shift
  code=0
  "$@" > out 2> err || code=$?
  if [ "$code" != "$expected_code" ]; then
    echo "$*: expected exit code $expected_code, but got $code: $(cat err)"
    exit 1
  fi
}

expect_text() {
  grep -qF -- "$2" "$1" || { echo "expected '$2' in $1, but got: $(cat "$1")"; exit 1; }
}

cat > catalog.json <<'END'
{"supplier": "Müller", "models": [{
  "id": "F1", "name": "Filler", "station": "filler", "price_eur": 1000.50,
  "capacity_per_hour": {"jar": 1000}, "reject_percent": 10, "utilities": {"power_kw": 2},
  "inlet": {"height_mm": 900}, "outlet": {"height_mm": 900}
}]}
END

write_order() {
  cat > order.json <<END
{"offer_number": "1", "date": "2027-01-07", "customer": "Ann", "product": "jar",
 "target_per_hour": $1, "stations": [{"station": "filler"}]}
END
}

write_order 901
expect_exit 1 "$PROGRAM" catalog.json order.json
expect_text err 'the best model gives 900'

write_order 900
expect_exit 0 "$PROGRAM" catalog.json order.json
expect_text out '1,000.50 EUR'

expect_exit 0 "$PROGRAM" catalog.json order.json --out pack
expect_text pack/offer.html '1,000.50 EUR'
expect_text pack/technical-sheet.html 'limited to 900 per hour by the filler F1'
expect_text pack/utilities.html 'Power (kW)'
expect_exit 3 "$PROGRAM" catalog.json order.json -o pack
expect_text err 'exists'

if [ -e /dev/full ]; then
  expect_exit 4 sh -c '"$PROGRAM" catalog.json order.json -o kept > /dev/full'
  expect_text err "made the folder kept, but couldn't print the summary"
  cmp kept/offer.html pack/offer.html
fi

# The cheaper filler is too high to reach the packer with two connectors, and both are too high for
# the coder.
cat > limited.json <<'END'
{"supplier": "S", "max_connectors_in_a_row": 2, "models": [
  {"id": "F-1", "name": "F-1", "station": "filler", "price_eur": 10000,
   "capacity_per_hour": {"jar": 1100}, "reject_percent": 0, "utilities": {"power_kw": 1},
   "inlet": {"height_mm": 1100}, "outlet": {"height_mm": 1100}},
  {"id": "F-2", "name": "F-2", "station": "filler", "price_eur": 12000,
   "capacity_per_hour": {"jar": 1200}, "reject_percent": 0, "utilities": {"power_kw": 1},
   "inlet": {"height_mm": 960}, "outlet": {"height_mm": 960}},
  {"id": "D-1", "name": "D-1", "station": "coder", "price_eur": 3000,
   "capacity_per_hour": {"jar": 2000}, "reject_percent": 0, "utilities": {"power_kw": 1},
   "inlet": {"height_mm": 700}, "outlet": {"height_mm": 900}},
  {"id": "P-1", "name": "P-1", "station": "packer", "price_eur": 20000,
   "capacity_per_hour": {"jar": 1500}, "reject_percent": 0, "utilities": {"power_kw": 1},
   "inlet": {"height_mm": 900, "transfer": "multi-lane"}, "outlet": {"height_mm": 700}}
], "connectors": [
  {"id": "TP", "name": "TP", "kind": "adapter", "price_eur": 100, "max_drop_mm": 30,
   "capacity_per_hour": {"jar": 5000}, "utilities": {"power_kw": 0}},
  {"id": "IC", "name": "IC", "kind": "conveyor", "price_eur": 500, "max_drop_mm": 60,
   "capacity_per_hour": {"jar": 5000}, "utilities": {"power_kw": 0}},
  {"id": "LD", "name": "LD", "kind": "adapter", "price_eur": 1000, "outlet_transfer": "multi-lane",
   "capacity_per_hour": {"jar": 5000}, "utilities": {"power_kw": 0}}
]}
END

cat > with-coder.json <<'END'
{"offer_number": "B-1", "date": "2027-01-07", "customer": "Jam works", "product": "jar",
 "target_per_hour": 1000,
 "stations": [{"station": "filler"}, {"station": "coder", "optional": true}, {"station": "packer"}]}
END

expect_exit 0 "$PROGRAM" limited.json with-coder.json -o limited
for file in out limited/offer.html; do
  expect_text $file '33,500.00 EUR'
  expect_text $file 'the filler to the coder for this product and speed, with at most 2 in a row.'
done

expect_exit 2 "$PROGRAM" catalog.json missing
expect_text err 'no such file or folder'

expect_exit 0 "$PROGRAM" --help
expect_text out usage
