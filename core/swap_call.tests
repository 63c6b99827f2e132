expect spell(none) == "no call"
expect spell(:fresh(Id { text: "1" })) == `fresh("1")`
expect spell(:fresh(Id { text: "a\n", kind: "order" })) == `fresh("a\n", "order")`
expect spell(:fresh_within("/1", [""])) == `fresh_within("/1")`
expect spell(:fresh_within("/1", ["", "user"])) == `fresh_within("/1", also: ["user"])`

expect spell(:fresh_within("/1", ["order", "user", "shop"]))
  == `fresh_within("/1", "order", also: ["user", "shop"])`

expect spell(:fresh_json(JsonReply { body: "[1]", ids: [], search: [] })) == `fresh_json("[1]")`

expect spell(:fresh_json(JsonReply { body: "1", ids: [("", "a")], search: [("/b", ["c", "d"])] }))
  == `fresh_json("1", ids: [("", "a")], search: [("/b", ["c", "d"])])`
