#!/bin/sh
# Sends previews as JSON and as bytes, in a program that imports the package. What a type allows
# there can differ from what it allows in the package's own tests.
set -eu

package=$PWD
project=$(mktemp -d)
trap 'rm -rf "$project"' EXIT
cd "$project"
stet new . tool empty > /dev/null
stet add "$package" scope/previews > /dev/null

cat > src/main.stet <<'END'
import bytes { Bytes }
import codec
import json { Json }
import scope/previews { Omission, Pin, PinReport, Preview, Shape, View }

data Reply { preview: Preview }
Reply is Json, Bytes

// All that passes between a program and its viewer.
data Exchange { shown: Preview, report: PinReport, opened: Omission, pins: List<Pin> }
Exchange is Json, Bytes

fn describe(id: Int, view: View) -> Shape<Int> {
  from constants

  if id == 0 { view.list(1000, i => i + 1) } else { view.atom("{id}") }
}

test "a preview is written as its parts, and reads back" {
  pins: List<Pin> = [[:position(499)], [:key("no")]]
  reply = Reply { preview: previews.preview(0, 20, describe, pins) }
  written = `{"text":"[…499…, 500, …500…]","omissions":[`
    + `{"path":[],"unit":"items","first":0,"count":499,"marker_start":1,"marker_end":10},`
    + `{"path":[],"unit":"items","first":500,"count":500,"marker_start":17,"marker_end":26}],`
    + `"pins":[{"whole":[499]},"absent"]}`
  expect json.encode(reply) == `{"preview":` + written + "}"
  expect json.encode(reply.preview) == written and json.any_encode(reply.preview) == written
  expect json.try_decode<Reply>(json.encode(reply)) == reply
  expect bytes.try_decode<Reply>(bytes.encode(reply)) == reply
  expect "{reply.preview.pins}" == "[whole([499]), absent]"
}

test "whatever the package takes or returns reads back in both formats" (sent: Exchange) {
  expect json.try_decode<Exchange>(json.encode(sent)) == sent
  expect bytes.try_decode<Exchange>(bytes.encode(sent)) == sent
}

// Viewers may have stored these.
test "each kind of report keeps its form, written or printed" {
  pins: List<PinReport> = [:whole([0]), :cut([1, 2]), :hidden([]), :absent]
  reply = Reply { preview: Preview { text: "", omissions: [], pins } }
  expect json.encode(reply).contains(`[{"whole":[0]},{"cut":[1,2]},{"hidden":[]},"absent"]`)
  expect codec.hex(bytes.encode(reply))
    == "81ad2d8364a4f8d7d8f36064c12f724100c195db420102c1210740c02ee740"
  expect "{pins}" == "[whole([0]), cut([1, 2]), hidden([]), absent]"
}

fn main() {}
END

stet test
