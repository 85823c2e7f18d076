import ./helpers { changed, miller, shortest }

fn fixed_text(text: Str) -> Text { fix(text).text.utf8_lossy() }

test "a cut that's wrong in any direction is put right" {
  right =
    changed(miller(), "front at 0, top at 30", "front at 0, back at 38, bottom at 29, top at 30")
  expect fixed_text(changed(right, "72 x 38 x 1", "71 x 38.5 x 1 1/4") + shortest)
    == right + shortest
}

test "a fastening that misses keeps a wrong cut from being fixed" {
  text = changed(miller(), "72 x 38", "71 x 38") + "fasten left-apron to right-apron\n" + shortest
  expect fix(text) == Fixed { text: text.bytes, made: [] }
}
