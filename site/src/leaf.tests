import ./rules/examples { equals, pays, treaties_from }

test "a page that an earlier version kept is read as it was, and would be written the same" {
  kept =
    `{"signed":[{"first":0,"second":1,"role":"equal"},{"first":2,"second":5,"role":"customer"}],`
      + `"followed":{"from":5,"to":2}}`
  treaties = treaties_from([equals(0, 1), pays(5, 2)])
  leaf = json.decode<Leaf>(kept)
  expect leaf.treaties() == treaties and leaf.followed == Pair { from: 5, to: 2 }
  expect json.encode(Leaf(treaties, leaf.followed)) == kept
}
