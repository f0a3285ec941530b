#!/bin/sh
# Follows README.md's example on the built server, and kills it once to see that the data is on disk.
set -e
export SUPERVISOR_NAME=sabine SUPERVISOR_PASSWORD='a long password'

start() {
  "$PROGRAM" >>server.log 2>&1 &
  server=$!
  curl -fs --retry 30 --retry-delay 1 --retry-connrefused "$URL/healthz" >/dev/null
}
trap 'kill "$server"' EXIT

field() { sed "s/.*\"$1\":\"\([^\"]*\)\".*/\1/"; }
api() { route=$1; shift; curl -fsS "$URL$route" -H "Authorization: Bearer $token" "$@"; }
expect() {
  reply=$(cat)
  case $reply in *"$1"*) ;; *) echo "expected $1 in $reply" >&2; return 1 ;; esac
}

start
token=$(curl -fsS "$URL/login" --json '{"name":"sabine","password":"a long password"}' | field token)
api /components --json '{"code":"doors","name":"Doors"}'
api /components --json '{"code":"door-motor","name":"Door motor","parent":"doors"}'
api /tariffs --json '{"starts_on":"2026-01-01","repeat_window":{"days":30,"trips":10000},
  "rates":{"travel_fee":50,"hourly_rate":100,"weekend_surcharge_percent":50}}'
api /plans --json '{"code":"basis","name":"Basis","base_callouts":2,"trips_per_extra_callout":100000,
  "coverage":{"minor_parts_percent":100,"major_parts_percent":50,"weekends":false}}'
api /elevators --json '{"code":"e1","address":"Ring 1, Köln"}'
api /elevators/e1/contracts --json '{"plan":"basis","starts_on":"2027-01-01","trips_per_year":250000}'

visit=$(api /elevators/e1/visits --json '{"failed_at":"2027-01-02T09:00:00+01:00",
  "started_at":"2027-01-02T10:00:00+01:00","finished_at":"2027-01-02T11:00:00+01:00",
  "trip_counter":481200,"symptoms":"Door stays open","work_left":"Gearbox ordered",
  "diagnosis":{"component":"door-motor","cause":"wear"},
  "parts":[{"name":"Motor","class":"major","quantity":1,"unit_price":800}]}' | field id)
api "/elevators/e1/visits/$visit" | expect '{"plan":550.00,"manufacturer":0.00,"customer":450.00}'

kill -9 "$server"
wait "$server" || true
start

api /elevators/e1/callouts | expect '"allowance":4,"used":1,"remaining":3'
api /follow-ups | expect '"work_left":"Gearbox ordered"'
api /elevators/e1/visits --json '{"follows":"'"$visit"'",
  "started_at":"2027-01-05T10:00:00+01:00","finished_at":"2027-01-05T11:00:00+01:00",
  "trip_counter":483000,"symptoms":"Fitted the gearbox",
  "parts":[{"name":"Gearbox","class":"major","quantity":1,"unit_price":400}]}' |
  expect '"same_callout","shares":{"plan":350.00,"manufacturer":0.00,"customer":200.00}'
api /follow-ups | expect '"items":[]'
api "/elevators/e1/visits/$visit/corrections" --json '{"explanation":"The door was forced",
  "diagnosis":{"component":"door-motor","cause":"misuse"}}' |
  expect '{"plan":0.00,"manufacturer":0.00,"customer":1000.00}'
api /elevators/e1/visits | expect '{"plan":0.00,"manufacturer":0.00,"customer":550.00}'
api /elevators/e1/callouts | expect '"allowance":4,"used":0,"remaining":4'
