import ./testing/helpers { changed, corrections, miller, miller_with, shortest }

test "stub tenons on the sample's front apron are flagged, if the shop has a shortest" {
  var text = miller_with("front-apron, cherry, 57", "front-apron, cherry, 55")
  for end in ["left", "right"] {
    text = changed(text, "{end} into front-{end}-leg, 1-1/4", "{end} into front-{end}-leg, 1/4")
  }

  expect corrections(text).is_empty()
  expect corrections(text + shortest) == [
    "front-apron's left tenon is only 1/4 long. The shop's shortest is 3/4. Make that tenon 3/4 long.",
    "front-apron's right tenon is only 1/4 long. The shop's shortest is 3/4. Make that tenon 3/4 long.",
  ]
}

test "exactly the shortest passes, and any less doesn't" {
  expect corrections(miller() + "shop shortest tenon 1.25").is_empty()
  found = corrections(miller() + "shop shortest tenon 1.251")
  expect found.size == 8
  expect found.all(text => text.ends_with("1-251/1000 long and its socket 1-627/2000 deep."))
}
