import ./syntax { parse_statement }

fn proved_from(names: List<Text>) -> Lemma {
  Lemma { statement: parse_statement("p"), origin: :proved(names) }
}

// `top` rests on `base` by way of both `left` and `right`.
fn diamond() -> Lemmas {
  var lemmas: Lemmas = store.Table()
  lemmas.put("base", Lemma { statement: parse_statement("p"), origin: :assumed })
  lemmas.put("apart", proved_from([]))
  lemmas.put("left", proved_from(["base"]))
  lemmas.put("right", proved_from(["base"]))
  lemmas.put("top", proved_from(["left", "right"]))
  lemmas
}

expect with_supports(diamond(), "top").keys().sorted() == ["base", "left", "right", "top"]
expect with_supports(diamond(), "base").keys() == ["base"]
expect with_dependents(diamond(), ["base"]).keys().sorted() == ["base", "left", "right", "top"]
expect with_dependents(diamond(), ["left", "apart"]).keys().sorted() == ["apart", "left", "top"]

test "both walks follow a proof that has been replaced" {
  var lemmas = diamond()
  lemmas.put("top", proved_from(["apart"]))
  expect with_supports(lemmas, "top").keys() == ["top", "apart"]
  expect with_dependents(lemmas, ["left"]).keys() == ["left"]
  expect with_dependents(lemmas, ["apart"]).keys() == ["apart", "top"]
}
