import ./fixtures { family_of, lamp, lamp_with }

const lamps = family_of([lamp("A", "12 W", "warm")], [])

fn merged(text: Str) -> Family {
  var family = lamps
  merge(edit family, text, "new")
  family
}

test "a known model is updated, and keeps the parts that have no column" {
  expect merged("Model\tpower SUPPLY\r\n a \t18 W, EU\r\n\t\r\n")
    == family_of([lamp("A", "18 W, EU", "warm")], [])
}

test "new models and components are added" {
  family = merged("Model,Description,Arm\nB,Tall,18\" steel")
  expect family.components.map(it => it.name) == ["Power supply", "LED", "Arm"]
  expect family.models[1].description == "Tall"
  expect family.models[1].sources(family.components[2].id) == ["18\" steel"]
}

expect merged("Model,LED\nA,").models[0].parts.values() == [["12 W"]]
expect merged("Model,LED\nA,tbd").models == [lamp("A", "12 W", "tbd")]
expect merged("Model,LED") fails Problem { .. }
expect merged("Model,LED\nA,warm,dim") fails Problem { .. }
expect merged("Model,LED\nA,\"warm") fails Problem { .. }
expect merged("Model,LED\nB,warm\nb,cool") fails Problem { message: "“b” comes twice." }
expect merged("LED,LED\nB,warm") fails Problem { message: "“LED” comes twice." }

expect merged("Model,Description,description\nB,x,y") fails Problem {
  message: "“description” comes twice.",
}

test "the cells under a repeated heading together replace the model's parts" {
  expect merged("Model,LED,Power supply,led,LED,LED\nA,,9 W,cool,red or blue,cool").models
    == [lamp_with("A", ["9 W"], ["cool", "red or blue"])]

  family = merged("Model,Arm,arm\nA,long,short")
  expect family.components.size == 3
  expect family.models[0].sources(family.components[2].id) == ["long", "short"]
}

table Piece | text: Str {
  word      | "A"
  other     | "LED"
  comma     | ","
  tab       | "\t"
  line      | "\n"
  quote     | "\""
}

test "pasting the same cells again changes nothing" (pieces: List<Piece>) {
  text = pieces.map(piece => piece.text).join("")
  once = merged(text) catch _ { return }
  var twice = copy once
  merge(edit twice, text, "again")
  expect twice == once
}

table Mark  | text: Str {
  comma     | ", "
  semicolon | "; "
  bar       | " | "
  inch      | "\" "
}

test "cells copied from a spreadsheet stay whole, whatever punctuation is in them" (
  marks: List<Mark>,
) {
  cell = "x" + marks.map(mark => "{mark.text}x").join("")
  family = merged("{each("Model", "\nModel", "", "Model, type")}\t{cell}\nA\t{cell}")
  expect family.components.map(it => it.name) == ["Power supply", "LED", cell]
  expect family.models.size == 1 and family.models[0].sources(family.components[2].id) == [cell]
}

test "cells may be split by commas or semicolons instead, even if tabs line them up" {
  text = each(
    "Model,LED\nA,\tcool",
    "Model,LED\t\nA,cool",
    "Model,\tLED\nA,\tcool",
    "Model;\tLED\nA;\tcool",
  )
  expect merged(text).models == [lamp("A", "12 W", "cool")]
}
