#!/bin/sh
# Fills a bundle with reports, one at a time, which takes a few minutes. Run it after `stet build`.
set -eu
export PORT="${PORT:-8080}" ADMIN_NAME=ada ADMIN_PASSWORD='a long password'
folder=$(mktemp -d)
DATA="$folder/data" timeout 30m "${PROGRAM:-tmp/main}" >"$folder/log" 2>&1 &
trap 'kill $!; wait; rm -r "$folder"' EXIT

token=
post() {
  path=$1 body=$2
  shift 2
  curl -s "127.0.0.1:$PORT$path" -H 'content-type: application/json' -d "$body" \
    ${token:+-H "authorization: Bearer $token"} "$@"
}

# Takes a status, how many replies should have it, a path and a body.
expect() {
  count=$(post "$3" "$4" -o /dev/null -w '%{http_code}\n' | grep -c "$1") || true
  [ "$count" = "$2" ] || { echo "$3: $count replies were $1, and not $2"; exit 1; }
}

token=$(post /login '{"name": "ada", "password": "a long password"}' --retry 5 --retry-connrefused |
  sed 's/.*"token":"\([^"]*\)".*/\1/')
expect 201 1 /shutdowns '{"name": "y2025", "starts_on": "2025-03-01", "ends_on": "2025-03-20"}'
expect 201 1 /exchangers '{"tag": "E-1",
  "bundle": {"installed_on": "2020-03-01", "nominal_wall_mm": 2, "rows": [100, 100, 100, 100, 100]},
  "limits": {"minimum_wall_mm": 1, "max_plugged_tubes": 50, "inspection_fraction": 0.5,
    "max_interval_days": 3650, "lead_time_days": 200}}'

report='{"shutdown": "y2025", "readings": [{"row": 1, "column": 1, "wall_mm": 1.9}]}'
# curl makes a request for each number, and doesn't send the fragment.
expect 201 20000 '/exchangers/E-1/reports#[1-20000]' "$report"
expect 409 1 /exchangers/E-1/reports "$report"
echo passed
