// Crossings and moves as JSON.

import braids { Braid, Crossing, Move }
import json
import ./lists { listed }
import ./plan_rules { planned }

test "a list of crossings is written by position and side" {
  text = `[{"position":0,"over":"left"},{"position":1,"over":"right"}]`
  expect json.encode(listed("L0 R1")) == text
  expect json.decode<List<Crossing>>(text) == listed("L0 R1")
}

test "a plan's rounds are written as lists of moves" {
  rounds = planned(3, "L0 R1", "").rounds
  text = `[[{"crossing":{"position":1,"over":"left"},"over":2,"under":0}],`
    + `[{"crossing":{"position":0,"over":"right"},"over":0,"under":1}]]`
  expect json.encode(rounds) == text
  expect json.decode<List<List<Move>>>(text) == rounds
}

test "a plan with no moves is written as an empty list" {
  expect json.encode(planned(3, "", "").rounds) == "[]"
}

test "a crossing's fields are read in any order, and others are ignored" {
  text = `[{"over":"right","position":1,"robot":"Ada"}]`
  expect json.decode<List<Crossing>>(text) == listed("R1")
}

test "a position that isn't an Int is refused" {
  text = `[{"over":"right","position":` + each(`1.5`, `"1"`, `9223372036854775808`) + `}]`
  expect json.decode<List<Crossing>>(text) fails json.Error { .. }
}

test "a move that names a negative strand is refused" {
  text = `[[{"crossing":{"position":0,"over":"left"},"over":-1,"under":1}]]`
  expect json.decode<List<List<Move>>>(text) fails json.Error { .. }
}

test "a side that isn't left or right is refused" {
  side = each(`"up"`, `"Left"`, `""`, `0`, `null`, `["left"]`, `{"left":[]}`, `{"left":null}`)
  expect json.decode<List<Crossing>>(`[{"position":0,"over":` + side + `}]`) fails json.Error { .. }
}

test "a crossing that lacks a field is refused" {
  text = each(`[{"over":"left"}]`, `[{"position":0}]`)
  expect json.decode<List<Crossing>>(text) fails json.Error { .. }
}

test "a move that lacks a field is refused" {
  text = each(
    `[[{"over":0,"under":1}]]`,
    `[[{"crossing":{"position":0},"over":0,"under":1}]]`,
    `[[{"crossing":{"position":0,"over":"left"},"under":1}]]`,
    `[[{"crossing":{"position":0,"over":"left"},"over":0}]]`,
  )
  expect json.decode<List<List<Move>>>(text) fails json.Error { .. }
}

test "a crossing that isn't there is read, and then refused by a braid" {
  crossings = json.decode<List<Crossing>>(`[{"position":-5,"over":"right"}]`)
  expect Braid.of(3, crossings) fails :no_such_crossing(Crossing { position: -5, over: :right })
}
