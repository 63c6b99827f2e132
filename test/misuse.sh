#!/bin/sh
# Checks what the author of a faulty swap_ids is told, which a test inside the program can't see.
set -eu
mkdir -p tmp

# Replays order 1 as order 2 with the swap_ids body in $1. That has to fail, and print the others.
refused() {
  cat > tmp/misuse.stet <<PROGRAM
import cassette { Field, IdSwap, Recording, Replay, Value, exact, field, id }

fn fields(order: Text) -> List<Field> { [field("order", id(order))] }
fn key(_order: Text) -> Value { exact("all") }

fn swap_ids(edit reply: Text, edit ids: IdSwap) {
  $1
}

fn main() {
  var recording = Recording<Text, Text>.new()
  recording.add("1", "1")
  var replay = Replay.new(recording, fields, key, swap_ids)
  Console.print(replay.answer("2"))
}
PROGRAM
  shift

  if output=$(stet run tmp/misuse.stet 2>&1); then
    printf 'expected a refusal, but got:\n%s\n' "$output"
    exit 1
  fi

  for expected in "$@"; do
    case $output in
      *"$expected"*) ;;
      *) printf 'expected %s in:\n%s\n' "$expected" "$output"; exit 1 ;;
    esac
  done
}

refused 'reply = ids.fresh(ids.fresh_within(ids.fresh(reply)))' \
  'number = 2' 'actual = "fresh_within(\"2\")"' 'expected = "fresh_within(\"1\")"' \
  'pass each recorded text once, and sort or join afterwards'

refused 'if ids.fresh(reply) == reply { reply = ids.fresh_within(reply) }' \
  'number = 2' 'actual = "no call"' 'expected = "fresh_within(\"1\")"'

# The calls of a copy wouldn't be compared with the rehearsal's.
refused 'var other = copy ids
  if ids.fresh(reply) == reply { reply = other.fresh_within(reply) }' \
  "can't be copied"
